// The code lists and histories that the tests in this folder share.

// Tests rely on 4202.29 and 8517.12 being retired, and on 6110.11 and 7318 having no siblings. One
// that needs another code adds a line to its own copy.
pub const code_list = """
  code,title
  42,Leather and travel goods
  4202.21,Handbags of leather
  4202.22,Handbags of textile
  61,Knitted clothing
  6102.10,Coats of wool
  6109,T-shirts
  6109.10,T-shirts of cotton
  6109.90,Other T-shirts
  6110.11,Sweaters of wool
  6115,Socks and hosiery
  6115.95,Socks of cotton
  6115.99,Other socks
  6302.60,Towels of terry
  6302.91,Other towels of cotton
  6403.99,Leather footwear
  7318.15,Bolts
  7318.16,Nuts
  8517,Telephones
  8517.13,Smartphones
  9503.00,Toys

  """

// These are the files that README.md's examples use.
pub const sample_history: Str = embed "../../examples/history.csv"
pub const sample_list: Str = embed "../../examples/codes.csv"

// A description, its code, and how many shipments of it are trained on and tested with.
pub type Goods = (Text, Text, Int, Int)

// A repeat wouldn't count as an example, so each shipment gets its own part number. They run p1, p2
// and so on, through the goods in order.
pub fn history_of(goods: [Goods]) -> Text {
  var text = "date,description,code\n", part_number = 0
  for (description, code, trained, tested) in goods {
    for date in List.filled(trained, "2026-01-05") + List.filled(tested, "2026-09-01") {
      part_number += 1
      text.add("{date},{description} p{part_number},{code}\n")
    }
  }

  text
}

// Wool sweaters are rare, the phones' code is retired, and the paddle is too new to be trained on.
pub const mixed_goods: List<Goods> = [
  ("steel bolt", "7318.15", 15, 6),
  ("cotton T-shirt", "6109.10", 30, 12),
  ("nylon T-shirt", "6109.90", 10, 6),
  ("cotton sweater", "6110.20", 10, 0),
  ("wool sweater", "6110.11", 4, 0),
  ("mobile phone", "8517.12", 6, 0),
  ("kayak paddle", "9506.29", 0, 1),
]

// Ships each product in black as often as in red, so that neither color tips a step. The counts are
// for each color.
pub fn black_and_red(products: [(Text, Text)], trained: Int, tested: Int) -> List<Goods> {
  products.flat_map(((product, code)) => {
    ["black", "red"].map(color => ("{color} {product}", code, trained, tested))
  })
}

pub const bags: List<(Text, Text)> = [("leather handbag", "4202.21"), ("canvas handbag", "4202.22")]
pub const clothes: List<(Text, Text)> = [("cotton T-shirt", "6109.10"), ("wool sweater", "6110.11")]

// A shop that has imported bags and clothes, but never shoes or coats.
pub const bags_and_clothes: List<Goods> = black_and_red(bags + clothes, 8, 3)

// The only socks are cotton ones, though the list has others.
pub const bags_and_socks: List<Goods> = [
  ("leather handbag", "4202.21", 14, 5),
  ("canvas handbag", "4202.22", 7, 5),
  ("nonwoven handbag", "4202.22", 8, 5),
  ("cotton ankle socks", "6115.95", 16, 5),
  ("wool sweater", "6110.11", 17, 5),
  ("zip wool sweater", "6110.11", 1, 0),
]

// The phones' code is retired, and the toys' is shorter than the list's.
pub const shirts_phones_and_toys: List<Goods> = [
  ("cotton T-shirt", "6109.10", 23, 14),
  ("viscose T-shirt", "6109.90", 11, 6),
  ("leather handbag", "4202.21", 17, 8),
  ("mobile phone", "8517.12", 9, 0),
  ("wooden toy", "9503", 7, 0),
]

// The towels and the MX models are too new to be trained on.
pub fn shirts_then_towels() -> Text {
  history_of([
    ("cotton T-shirt", "6109.10", 25, 7),
    ("viscose T-shirt", "6109.90", 25, 7),
    ("leather handbag", "4202.21", 25, 7),
  ]) + """
    2026-10-02,white terry bath towel,6302.60
    2026-11-03,grey terry bath towel,6302.60
    2026-11-20,terry hand towel,6302.60
    2026-12-01,cotton T-shirt MX-5,6109.90
    2026-12-02,cotton T-shirt MX-6,6109

    """
}

// Rows to add to the sample history. Most of their codes go on below the sample list.
pub const longer_codes = """
  2026-09-01,whisk,7323.93.00
  2026-09-01,ladle,3924.10.00.10
  2026-10-01,ladle,7323.93
  2026-09-01,handset,8517.12.00
  2026-09-01,cotton T-shirt MX-5,6109.90.20
  2026-09-01,sieve,7323.93.10
  2026-09-01,sieve,7323.93.90
  2026-09-01,clutch,4202.29.90
  """
