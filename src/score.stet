// Judges one branch by its own tests. A threshold is for a whole depth, where the other branches'
// right answers can pay for one that's usually wrong.
import ./codes { dotted }

// Fewer tests than this say too little about a branch.
const min_tests = 5

pub data Score { tests: Int = 0, right: Int = 0 }

pub fn Score.is_failing(self) -> Bool { @tests >= min_tests and 2 * @right < @tests }

// Says why a branch with this score is withheld.
pub fn Score.explain(self, prefix: Str) -> Text {
  "{dotted(prefix)} was right in only {@right.with_commas()} of its {@tests.with_commas()} tests"
}
