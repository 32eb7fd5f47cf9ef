date,description,code
2025-01-02,wireless router,8517.62
2025-01-02,women's green short sleeve polyester T-shirt,6109.90
2025-01-08,PoE white desktop gigabit router,8517.62
2025-01-10,men's cotton sweater,6110.20
2025-01-11,black large picnic cup,3924.10
2025-01-12,kids' green short sleeve polyester T-shirt,6109.90
2025-01-13,navy short sleeve tee,6109.10
2025-01-16,64GB green android smartphone,8517.12
2025-01-17,stainless steel machine screw,7318.15
2025-01-18,kids' white crew neck organic cotton tee,6109.10
2025-01-19,red V-neck polyester sweater,6110.30
2025-01-19,red V-neck polyester sweater,6110.30
2025-01-21,red large canvas handbag,4202.22
2025-01-23,unisex knitted polyester sweater,6110.30
2025-01-24,black stainless steel nut,7318.16
2025-01-24,kids' green organic cotton tee,6109.10
2025-01-26,grey large leather shoulder bag with strap,4202.21
2025-01-26,unisex red V-neck cotton jersey T-shirt,6109.10
2025-01-26,white large canvas handbag,4202.22
2025-01-27,unisex green cotton ankle socks,6115.95
2025-01-28,grey large picnic melamine serving tray,3924.10
2025-01-30,green crew neck cotton jersey T-shirt,6109.10
2025-02-01,men's grey V-neck wool cardigan,6110.11
2025-02-02,large picnic melamine plate,3924.10
2025-02-03,M4 stainless steel hex bolt,7318.15
2025-02-03,unisex crew neck cotton jersey T-shirt,6109.10
2025-02-04,kids' red T-shirt,6109.90
2025-02-06,white desktop router,8517.62
2025-02-08,women's black V-neck cotton pullover,6110.20
2025-02-09,women's white knitted merino wool cardigan,6110.11
2025-02-10,64GB green dual SIM mobile phone,8517.12
2025-02-11,green knitted acrylic cardigan,6110.30
2025-02-12,M6 stainless steel machine screw,7318.15
2025-02-14,64GB green android mobile phone,8517.12
2025-02-14,kids' crew neck polyester T-shirt,6109.90
2025-02-15,128GB navy dual SIM smartphone,8517.12
2025-02-18,64GB dual SIM mobile phone,8517.12
2025-02-19,256GB green dual SIM smartphone,8517.12
2025-02-19,kids' green tee,6109.90
2025-02-21,large leather handbag with zip,4202.21
2025-02-26,kids' grey acrylic pullover,6110.30
2025-02-27,grey large kitchen plastic bowl,3924.10
2025-02-28,small canvas handbag with zip,4202.22
2025-03-01,green shoulder bag,4202.21
2025-03-04,men's navy knitted pullover,6110.20
2025-03-04,unisex V-neck merino wool sweater,6110.11
2025-03-05,unisex white knitted wool sweater,6110.11
2025-03-06,grey leather shoulder bag with strap,4202.21
2025-03-06,white printed nylon tee,6109.90
2025-03-07,black knitted cotton cardigan,6110.20
2025-03-08,large plastic plate,3924.10
2025-03-09,PoE white gigabit network switch,8517.62
2025-03-09,grey large canvas clutch with strap,4202.22
2025-03-14,128GB black android smartphone,8517.12
2025-03-15,green large picnic melamine serving tray,3924.10
2025-03-15,managed white rack wireless router,8517.62
2025-03-15,navy small PVC shoulder bag with zip,4202.22
2025-03-18,black sports cotton socks,6115.95
2025-03-20,unisex cotton tee,6109.10
2025-03-24,women's navy crew neck organic cotton tee,6109.10
2025-03-26,steel nut,7318.16
2025-03-27,navy calf leather shoulder bag with strap,4202.21
2025-03-28,men's V-neck organic cotton T-shirt,6109.10
2025-03-28,red cotton jersey T-shirt,6109.10
2025-03-28,unisex navy cotton sweater,6110.20
2025-03-29,red short sleeve T-shirt,6109.10
2025-03-30,grey small calf leather shoulder bag with strap,4202.21
2025-03-30,men's navy V-neck merino wool cardigan,6110.11
2025-04-01,red picnic melamine plate,3924.10
2025-04-02,M10 black steel hex nut,7318.16
2025-04-02,red knitted cotton cardigan,6110.20
2025-04-04,kids' white V-neck organic cotton tee,6109.10
2025-04-08,grey large PVC clutch with zip,4202.22
2025-04-10,men's green short sleeve cotton jersey tee,6109.10
2025-04-11,men's cotton tee,6109.10
2025-04-13,black android smartphone,8517.12
2025-04-15,black android smartphone,8517.12
2025-04-18,kids' black ribbed acrylic sweater,6110.30
2025-04-21,green V-neck acrylic sweater,6110.30
2025-04-22,M8 galvanised stainless steel hex bolt,7318.15
2025-04-22,women's black polyester tee,6109.90
2025-04-23,PoE white rack router,8517.62
2025-04-26,M10 galvanised stainless steel bolt,7318.15
2025-04-26,green large PVC clutch with zip,4202.22
2025-05-04,navy cotton tee,6109.10
2025-05-09,green sports cotton socks,6115.95
2025-05-12,large serving tray with lid,7323.93
2025-05-13,kids' black short sleeve organic cotton tee,6109.10
2025-05-15,managed black rack gigabit network switch,8517.62
2025-05-16,M6 galvanised lock nut,7318.16
2025-05-16,grey V-neck nylon T-shirt,6109.90
2025-05-16,kids' V-neck cotton jersey T-shirt,6109.10
2025-05-16,women's navy knitted merino wool sweater,6110.11
2025-05-17,large kitchen melamine bowl,3924.10
2025-05-19,grey large clutch with zip,4202.22
2025-05-20,men's crew neck viscose T-shirt,6109.90
2025-05-21,polished stainless steel saucepan,7323.93
2025-05-21,women's V-neck polyester sweater,6110.30
2025-05-23,unisex acrylic sweater,6110.30
2025-05-23,women's printed cotton tee,6109.10
2025-05-26,men's grey knitted wool sweater,6110.11
2025-05-28,M4 stainless steel machine screw,7318.15
2025-05-28,dual band black desktop gigabit router,8517.62
2025-05-28,unisex navy V-neck polyester T-shirt,6109.90
2025-05-31,256GB navy android mobile phone,8517.12
2025-05-31,unisex black ribbed cotton cardigan,6110.20
2025-06-02,M4 stainless steel hex bolt,7318.15
2025-06-02,unisex black V-neck cotton T-shirt,6109.10
2025-06-05,M10 black steel hex bolt,7318.15
2025-06-06,cashmere sweater,6110.12
2025-06-06,small picnic melamine bowl,3924.10
2025-06-09,men's green knitted cotton cardigan,6110.20
2025-06-12,kids' black sports cotton socks,6115.95
2025-06-12,women's green cotton tee,6109.10
2025-06-12,women's knitted wool pullover,6110.11
2025-06-15,red large calf leather shoulder bag with strap,4202.21
2025-06-16,black stainless steel machine screw,7318.15
2025-06-19,women's navy printed nylon T-shirt,6109.90
2025-06-20,kids' organic cotton tee,6109.10
2025-06-22,unisex navy V-neck cotton jersey T-shirt,6109.10
2025-06-23,M4 black stainless steel hex bolt,7318.15
2025-06-23,men's navy crew neck polyester T-shirt,6109.90
2025-06-24,red ribbed cotton socks,6115.95
2025-06-27,M8 zinc plated hex nut,7318.16
2025-06-27,unisex navy sports cotton ankle socks,6115.95
2025-06-29,men's polyester sweater,6110.30
2025-07-01,PoE white wireless router,8517.62
2025-07-01,melamine plate,3924.10
2025-07-03,men's green ribbed acrylic pullover,6110.30
2025-07-03,navy canvas shoulder bag with zip,4202.22
2025-07-05,black cotton sweater,6110.20
2025-07-06,grey large clutch,4202.22
2025-07-06,kids' red printed polyester tee,6109.90
2025-07-07,M10 steel bolt,7318.15
2025-07-07,women's red crew neck organic cotton tee,6109.10
2025-07-08,navy large calf leather handbag with zip,4202.21
2025-07-11,M10 galvanised hex bolt,7318.15
2025-07-12,black large leather handbag,4202.21
2025-07-13,grey leather clutch with strap,4202.21
2025-07-14,large calf leather clutch,4202.21
2025-07-15,unisex grey printed T-shirt,6109.90
2025-07-20,men's red knitted merino wool cardigan,6110.11
2025-07-21,black stainless steel lock nut,7318.16
2025-07-21,women's red cotton ankle socks,6115.95
2025-07-24,256GB dual SIM mobile phone,8517.12
2025-07-26,kids' green sports cotton socks,6115.95
2025-07-26,small serving tray with lid,7323.93
2025-07-27,navy ribbed wool pullover,6110.11
2025-07-29,men's navy ribbed merino wool sweater,6110.11
2025-07-30,women's white V-neck polyester cardigan,6110.30
2025-07-31,large kitchen serving tray,7323.93
2025-08-01,unisex red T-shirt,6109.10
2025-08-03,crew neck organic cotton T-shirt,6109.10
2025-08-05,PoE black wireless router,8517.62
2025-08-08,unisex white short sleeve cotton T-shirt,6109.10
2025-08-11,kids' navy short sleeve cotton T-shirt,6109.10
2025-08-12,black large calf leather shoulder bag with strap,4202.21
2025-08-12,dual band white desktop wireless network switch,8517.62
2025-08-12,women's black V-neck polyester tee,6109.90
2025-08-13,M4 stainless steel bolt,7318.15
2025-08-13,men's red V-neck cotton jersey tee,6109.10
2025-08-13,polished stainless steel serving tray,7323.93
2025-08-15,kitchen stainless steel saucepan,7323.93
2025-08-16,kids' V-neck sweater,6110.20
2025-08-16,kids' white V-neck wool pullover,6110.11
2025-08-17,small kitchen stainless steel colander,7323.93
2025-08-17,women's cotton T-shirt,6109.10
2025-08-17,women's red printed cotton socks,6115.95
2025-08-18,dual band gigabit network switch,8517.62
2025-08-18,kids' white short sleeve polyester T-shirt,6109.90
2025-08-18,large stainless steel bowl with lid,7323.93
2025-08-18,unisex knitted pullover,6110.11
2025-08-18,white small picnic bowl,3924.10
2025-08-18,women's navy knitted acrylic pullover,6110.30
2025-08-20,grey ribbed cardigan,6110.11
2025-08-21,kids' navy V-neck organic cotton tee,6109.10
2025-08-22,256GB red android mobile phone,8517.12
2025-08-23,M6 galvanised hex bolt,7318.15
2025-08-24,unisex red cashmere sweater,6110.12
2025-08-25,navy picnic melamine plate,3924.10
2025-08-26,men's green printed cotton jersey tee,6109.10
2025-08-28,green ribbed cardigan,6110.20
2025-08-28,green wool pullover,6110.11
2025-08-28,men's red ribbed cotton pullover,6110.20
2025-08-29,unisex polyester T-shirt,6109.90
2025-08-31,black bolt,7318.15
2025-08-31,kids' navy cotton socks,6115.95
2025-08-31,navy ribbed cotton socks,6115.95
2025-09-01,kids' white V-neck sweater,6110.30
2025-09-01,women's grey printed cotton ankle socks,6115.95
2025-09-02,kids' navy cotton socks,6115.95
2025-09-02,small stainless steel bowl,7323.93
2025-09-05,M4 galvanised stainless steel hex bolt,7318.15
2025-09-06,grey ribbed wool cardigan,6110.11
2025-09-06,men's white crew neck organic cotton tee,6109.10
2025-09-06,women's red cotton socks,6115.95
2025-09-06,women's red cotton socks,6115.95
2025-09-07,M4 stainless steel bolt,7318.15
2025-09-08,V-neck acrylic pullover,6110.30
2025-09-09,grey large leather clutch,4202.21
2025-09-10,men's grey V-neck merino wool sweater,6110.11
2025-09-12,white crew neck tee,6109.10
2025-09-13,kids' red crew neck viscose T-shirt,6109.90
2025-09-16,red large kitchen plastic bowl,3924.10
2025-09-16,stainless steel machine screw,7318.15
2025-09-17,black android mobile phone,8517.12
2025-09-18,kids' white crew neck cotton tee,6109.10
2025-09-19,large polished stainless steel saucepan,7323.93
2025-09-20,M6 black steel bolt,7318.15
2025-09-21,dual band black desktop wireless network switch,8517.62
2025-09-22,grey acrylic sweater,6110.30
2025-09-24,black large leather handbag with strap,4202.21
2025-09-26,women's V-neck cotton T-shirt,6109.10
2025-09-27,kids' grey V-neck pullover,6110.11
2025-09-28,men's green cotton tee,6109.10
2025-10-02,white desktop gigabit network switch,8517.62
2025-10-05,black small canvas clutch with zip,4202.22
2025-10-07,128GB black android smartphone,8517.12
2025-10-08,black rack network switch,8517.62
2025-10-08,men's navy cotton ankle socks,6115.95
2025-10-09,M8 zinc plated stainless steel lock nut,7318.16
2025-10-11,unisex white printed T-shirt,6109.10
2025-10-12,stainless steel nut,7318.16
2025-10-14,kids' navy V-neck polyester T-shirt,6109.90
2025-10-15,kids' red cashmere cardigan,6110.12
2025-10-16,kids' white short sleeve cotton T-shirt,6109.10
2025-10-16,navy printed tee,6109.90
2025-10-17,android smartphone,8517.12
2025-10-18,kids' red knitted cotton cardigan,6110.20
2025-10-20,women's navy printed organic cotton T-shirt,6109.10
2025-10-22,men's navy sweater,6110.11
2025-10-25,small stainless steel saucepan,7323.93
2025-10-27,unisex green cotton sweater,6110.20
2025-10-28,men's white ribbed cotton sweater,6110.20
2025-10-30,unisex white crew neck T-shirt,6109.10
2025-10-31,red cotton cardigan,6110.20
2025-11-03,M8 zinc plated stainless steel machine screw,7318.15
2025-11-03,grey small leather clutch with strap,4202.21
2025-11-07,PoE white gigabit network switch,8517.62
2025-11-07,black stainless steel hex bolt,7318.15
2025-11-07,printed cotton T-shirt,6109.10
2025-11-08,green crew neck organic cotton tee,6109.10
2025-11-08,men's grey ribbed cotton socks,6115.95
2025-11-09,64GB android smartphone,8517.12
2025-11-10,M6 galvanised lock nut,7318.16
2025-11-10,navy android smartphone,8517.12
2025-11-11,large stainless steel colander,7323.93
2025-11-11,men's green polyester T-shirt,6109.90
2025-11-12,women's grey V-neck organic cotton T-shirt,6109.10
2025-11-13,kids' knitted cotton cardigan,6110.20
2025-11-14,black wireless network switch,8517.62
2025-11-15,navy large calf leather clutch with zip,4202.21
2025-11-16,128GB grey smartphone,8517.12
2025-11-16,galvanised stainless steel machine screw,7318.15
2025-11-17,large polished bowl,7323.93
2025-11-18,black tee,6109.90
2025-11-18,green small PVC handbag with zip,4202.22
2025-11-18,small polished stainless steel colander,7323.93
2025-11-20,women's white crew neck tee,6109.10
2025-11-22,ribbed polyester cardigan,6110.30
2025-11-23,128GB white dual SIM smartphone,8517.12
2025-11-23,large canvas clutch with strap,4202.22
2025-11-25,women's white V-neck cotton pullover,6110.20
2025-11-27,black desktop gigabit network switch,8517.62
2025-11-28,black crew neck cotton tee,6109.10
2025-11-28,kids' white short sleeve organic cotton tee,6109.10
2025-11-28,unisex grey nylon tee,6109.90
2025-11-28,unisex red short sleeve polyester T-shirt,6109.90
2025-11-28,white cotton socks,6115.95
2025-11-29,M10 zinc plated steel hex nut,7318.16
2025-11-30,unisex printed tee,6109.10
2025-12-01,kids' navy wool sweater,6110.11
2025-12-02,small canvas clutch with strap,4202.22
2025-12-06,men's red knitted acrylic pullover,6110.30
2025-12-08,men's grey V-neck cotton sweater,6110.20
2025-12-15,grey large leather shoulder bag with strap,4202.21
2025-12-16,small nylon clutch,4202.22
2025-12-17,unisex grey printed organic cotton tee,6109.10
2025-12-19,small kitchen stainless steel serving tray,7323.93
2025-12-22,crew neck cotton tee,6109.10
2025-12-22,zinc plated steel machine screw,7318.15
2025-12-23,unisex white merino wool cardigan,6110.11
2025-12-24,plastic cup,3924.10
2025-12-27,M10 galvanised steel machine screw,7318.15
2025-12-28,unisex green sports cotton ankle socks,6115.95
2025-12-28,unisex green sports cotton ankle socks,6115.95
2025-12-28,unisex navy merino wool pullover,6110.11
2026-01-01,red short sleeve viscose T-shirt,6109.90
2026-01-02,256GB red android smartphone,8517.12
2026-01-02,small picnic melamine serving tray,3924.10
2026-01-03,men's crew neck polyester T-shirt,6109.90
2026-01-04,M6 steel lock nut,7318.16
2026-01-04,green crew neck viscose tee,6109.90
2026-01-05,black large calf leather handbag with strap,4202.21
2026-01-05,men's black ribbed cotton cardigan,6110.20
2026-01-07,red ribbed cardigan,6110.20
2026-01-07,women's V-neck polyester pullover,6110.30
2026-01-11,PoE black gigabit router,8517.62
2026-01-12,PoE black rack router,8517.62
2026-01-12,ribbed wool pullover,6110.11
2026-01-14,kids' crew neck cotton jersey T-shirt,6109.10
2026-01-16,kids' navy crew neck polyester tee,6109.90
2026-01-16,men's red polyester cardigan,6110.30
2026-01-17,women's navy polyester T-shirt,6109.90
2026-01-20,large stainless steel colander,7323.93
2026-01-20,small kitchen melamine plate,3924.10
2026-01-25,green small calf leather shoulder bag with strap,4202.21
2026-01-27,kids' V-neck cotton T-shirt,6109.10
2026-02-03,men's navy ribbed cotton socks,6115.95
2026-02-04,M6 zinc plated stainless steel hex bolt,7318.15
2026-02-05,managed desktop wireless router,8517.62
2026-02-06,M10 galvanised steel hex nut,7318.16
2026-02-06,M10 stainless steel hex bolt,7318.15
2026-02-06,M8 zinc plated steel lock nut,7318.16
2026-02-07,M4 zinc plated steel bolt,7318.15
2026-02-07,men's crew neck cotton T-shirt,6109.10
2026-02-10,red large kitchen plastic bowl,3924.10
2026-02-13,green small picnic plate,3924.10
2026-02-13,unisex black V-neck cotton T-shirt,6109.10
2026-02-13,unisex black knitted cotton pullover,6110.20
2026-02-14,unisex cotton T-shirt,6109.10
2026-02-16,kids' grey cotton ankle socks,6115.95
2026-02-17,M6 black steel lock nut,7318.16
2026-02-17,grey knitted cotton sweater,6110.20
2026-02-17,men's navy sports cotton ankle socks,6115.95
2026-02-18,women's black crew neck cotton jersey T-shirt,6109.10
2026-02-20,black stainless steel machine screw,7318.15
2026-02-21,stainless steel saucepan,7323.93
2026-02-24,navy large picnic plastic cup,3924.10
2026-02-24,unisex green ribbed ankle socks,6115.95
2026-02-24,women's knitted merino wool sweater,6110.11
2026-02-27,men's white cotton sweater,6110.20
2026-02-28,unisex ribbed wool cardigan,6110.11
2026-03-01,grey large plastic plate,3924.10
2026-03-01,kitchen stainless steel saucepan,7323.93
2026-03-02,red cotton T-shirt,6109.10
2026-03-04,M8 black stainless steel hex nut,7318.16
2026-03-04,white V-neck T-shirt,6109.10
2026-03-05,women's green acrylic pullover,6110.30
2026-03-06,men's green cotton T-shirt,6109.10
2026-03-13,dual band white rack gigabit router,8517.62
2026-03-14,women's white crew neck organic cotton T-shirt,6109.10
2026-03-21,grey short sleeve cotton tee,6109.10
2026-03-22,kitchen plastic bowl,3924.10
2026-03-24,M4 black stainless steel nut,7318.16
2026-03-26,kids' white V-neck sweater,6110.11
2026-03-27,black small PVC shoulder bag,4202.22
2026-03-28,black small nylon clutch with strap,4202.22
2026-03-29,large plastic cup,3924.10
2026-03-31,kids' sports cotton ankle socks,6115.95
2026-04-01,small stainless steel bowl with lid,7323.93
2026-04-04,men's navy V-neck cotton tee,6109.10
2026-04-04,white large canvas clutch with zip,4202.22
2026-04-05,green large canvas clutch with strap,4202.22
2026-04-05,navy crew neck polyester T-shirt,6109.90
2026-04-06,black stainless steel lock nut,7318.16
2026-04-06,crew neck T-shirt,6109.10
2026-04-06,dual band black gigabit router,8517.62
2026-04-10,women's V-neck organic cotton tee,6109.10
2026-04-11,zinc plated stainless steel hex nut,7318.16
2026-04-16,kids' V-neck cotton cardigan,6110.20
2026-04-17,men's red polyester tee,6109.90
2026-04-17,women's grey nylon T-shirt,6109.90
2026-04-19,women's V-neck wool sweater,6110.11
2026-04-23,women's green sports ankle socks,6115.95
2026-04-27,small stainless steel bowl with lid,7323.93
2026-04-29,women's grey knitted cotton cardigan,6110.20
2026-05-01,men's V-neck cotton jersey T-shirt,6109.10
2026-05-01,white ribbed cotton pullover,6110.20
2026-05-02,small canvas clutch with strap,4202.22
2026-05-02,unisex grey short sleeve cotton jersey tee,6109.10
2026-05-02,unisex printed T-shirt,6109.90
2026-05-02,women's black printed cotton ankle socks,6115.95
2026-05-04,kids' green acrylic cardigan,6110.30
2026-05-04,white polyester sweater,6110.30
2026-05-05,men's red ribbed merino wool sweater,6110.11
2026-05-07,men's grey printed cotton tee,6109.10
2026-05-08,large stainless steel bowl with lid,7323.93
2026-05-08,white large leather clutch with strap,4202.21
2026-05-11,women's grey knitted cotton pullover,6110.20
2026-05-12,large polished stainless steel saucepan,7323.93
2026-05-13,grey picnic plastic cup,3924.10
2026-05-16,men's black printed nylon tee,6109.90
2026-05-18,unisex V-neck acrylic cardigan,6110.30
2026-05-19,women's grey ribbed cotton cardigan,6110.20
2026-05-22,large melamine cup,3924.10
2026-05-22,men's red knitted cotton pullover,6110.20
2026-05-22,navy crew neck cotton jersey T-shirt,6109.10
2026-05-22,women's grey cotton tee,6109.10
2026-05-24,unisex black cotton T-shirt,6109.10
2026-05-25,M8 steel bolt,7318.15
2026-05-26,kids' green V-neck cotton T-shirt,6109.10
2026-05-26,large stainless steel saucepan,7323.93
2026-05-27,M6 hex bolt,7318.15
2026-05-30,M6 galvanised stainless steel lock nut,7318.16
2026-06-01,men's V-neck cotton T-shirt,6109.10
2026-06-01,unisex V-neck cotton T-shirt,6109.10
2026-06-04,black small canvas clutch with zip,4202.22
2026-06-04,kids' wool sweater,6110.11
2026-06-07,black rack network switch,8517.62
2026-06-08,M6 steel bolt,7318.15
2026-06-08,black desktop gigabit router,8517.62
2026-06-09,kitchen stainless steel bowl,7323.93
2026-06-14,red knitted cotton sweater,6110.20
2026-06-15,men's cotton tee,6109.10
2026-06-15,polished stainless steel bowl,7323.93
2026-06-15,unisex crew neck organic cotton T-shirt,6109.10
2026-06-18,M8 galvanised stainless steel nut,7318.16
2026-06-21,women's white ribbed cotton ankle socks,6115.95
2026-06-22,small nylon clutch,4202.22
2026-06-23,calf leather shoulder bag with zip,4202.21
2026-06-23,men's black short sleeve T-shirt,6109.90
2026-06-24,M6 zinc plated stainless steel machine screw,7318.15
2026-06-25,M10 galvanised steel lock nut,7318.16
2026-06-28,black knitted cardigan,6110.20
2026-06-29,M8 galvanised stainless steel hex nut,7318.16
2026-07-02,M4 zinc plated steel machine screw,7318.15
2026-07-03,M8 zinc plated steel machine screw,7318.15
2026-07-17,red picnic melamine plate,3924.10
2026-07-18,men's red short sleeve tee,6109.90
2026-07-19,M6 galvanised steel machine screw,7318.15
2026-07-24,black steel nut,7318.16
2026-07-24,large kitchen stainless steel colander,7323.93
2026-07-25,managed white wireless network switch,8517.62
2026-07-29,women's polyester cardigan,6110.30
2026-07-31,green small leather shoulder bag with zip,4202.21
2026-08-01,small stainless steel saucepan with lid,7323.93
2026-08-04,kids' red cotton pullover,6110.20
2026-08-06,steel nut,7318.16
2026-08-07,black ribbed cotton socks,6115.95
2026-08-07,large melamine cup,3924.10
2026-08-07,men's red V-neck organic cotton T-shirt,6109.10
2026-08-08,white large kitchen plastic plate,3924.10
2026-08-09,kids' sports cotton ankle socks,6115.95
2026-08-09,navy canvas clutch,4202.22
2026-08-10,kids' white printed polyester T-shirt,6109.90
2026-08-12,men's green cotton socks,6115.95
2026-08-15,white crew neck viscose T-shirt,6109.90
2026-08-17,M6 galvanised steel hex bolt,7318.15
2026-08-17,white kitchen melamine plate,3924.10
2026-08-19,women's V-neck wool pullover,6110.11
2026-08-20,kids' green printed T-shirt,6109.10
2026-08-21,green V-neck cotton T-shirt,6109.10
2026-08-22,nylon clutch with strap,4202.22
2026-08-23,women's black V-neck pullover,6110.11
2026-08-28,M4 galvanised steel hex nut,7318.16
2026-08-28,green merino wool sweater,6110.11
2026-09-01,small handbag with zip,4202.22
2026-09-02,galvanised stainless steel machine screw,7318.15
2026-09-03,navy V-neck cotton tee,6109.10
2026-09-05,managed black desktop wireless router,8517.62
2026-09-06,women's nylon T-shirt,6109.90
2026-09-08,men's green printed cotton T-shirt,6109.10
2026-09-08,white V-neck cotton pullover,6110.20
2026-09-12,grey T-shirt,6109.10
2026-09-14,M4 steel hex bolt,7318.15
2026-09-14,white small calf leather clutch,4202.21
2026-09-15,white rack wireless router,8517.62
2026-09-16,black large calf leather shoulder bag with zip,4202.21
2026-09-16,green cotton cardigan,6110.20
2026-09-16,grey large calf leather handbag with strap,4202.21
2026-09-16,kids' ribbed cotton sweater,6110.20
2026-09-21,kids' short sleeve cotton jersey T-shirt,6109.10
2026-09-22,navy V-neck cotton jersey T-shirt,6109.10
2026-09-26,ribbed pullover,6110.30
2026-09-28,women's red crew neck viscose tee,6109.90
2026-09-29,small canvas shoulder bag,4202.22
2026-10-01,M8 stainless steel machine screw,7318.15
2026-10-01,men's red ribbed cotton socks,6115.95
2026-10-02,black small kitchen melamine plate,3924.10
2026-10-02,dual band black rack wireless router,8517.62
2026-10-02,men's grey polyester T-shirt,6109.90
2026-10-02,white nylon shoulder bag with zip,4202.22
2026-10-03,M8 stainless steel machine screw,7318.15
2026-10-05,black small kitchen plastic cup,3924.10
2026-10-06,large calf leather shoulder bag with zip,4202.21
2026-10-07,kitchen melamine cup,3924.10
2026-10-07,steel nut,7318.16
2026-10-07,women's grey organic cotton tee,6109.10
2026-10-08,men's red V-neck cotton T-shirt,6109.10
2026-10-08,merino wool cardigan,6110.11
2026-10-09,grey large PVC clutch with zip,4202.22
2026-10-10,men's black knitted acrylic sweater,6110.30
2026-10-13,green large picnic plate,3924.10
2026-10-14,women's white V-neck polyester tee,6109.90
2026-10-15,kids' navy crew neck nylon T-shirt,6109.90
2026-10-15,men's red crew neck cotton T-shirt,6109.10
2026-10-18,kids' red V-neck polyester pullover,6110.30
2026-10-18,steel bolt,7318.15
2026-10-19,kids' black ribbed acrylic pullover,6110.30
2026-10-20,V-neck merino wool sweater,6110.11
2026-10-20,men's green knitted cotton cardigan,6110.20
2026-10-21,polished stainless steel serving tray,7323.93
2026-10-22,unisex black V-neck polyester T-shirt,6109.90
2026-10-23,M4 stainless steel hex nut,7318.16
2026-10-27,M8 black stainless steel lock nut,7318.16
2026-10-28,men's grey crew neck cotton jersey T-shirt,6109.10
2026-11-02,men's navy knitted cotton sweater,6110.20
2026-11-03,men's black crew neck organic cotton T-shirt,6109.10
2026-11-05,unisex white merino wool pullover,6110.11
2026-11-05,women's red printed cotton ankle socks,6115.95
2026-11-08,M6 black stainless steel bolt,7318.15
2026-11-11,green melamine serving tray,3924.10
2026-11-12,PoE white router,8517.62
2026-11-13,kitchen stainless steel colander,7323.93
2026-11-13,small stainless steel serving tray with lid,7323.93
2026-11-14,red calf leather handbag with strap,4202.21
2026-11-18,navy clutch with zip,4202.21
2026-11-19,red small handbag,4202.22
2026-11-21,men's grey V-neck cotton cardigan,6110.20
2026-11-23,kids' red sports cotton socks,6115.95
2026-11-24,M10 black bolt,7318.15
2026-11-25,white acrylic sweater,6110.30
2026-11-25,women's grey printed cotton socks,6115.95
2026-11-26,stainless steel nut,7318.16
2026-11-27,small stainless steel bowl,7323.93
2026-11-28,large stainless steel bowl,7323.93
2026-11-28,red small picnic melamine bowl,3924.10
2026-12-01,M10 black machine screw,7318.15
2026-12-01,zinc plated steel nut,7318.16
2026-12-02,men's green knitted merino wool pullover,6110.11
2026-12-04,grey small calf leather clutch with zip,4202.21
2026-12-05,white large handbag with zip,4202.22
2026-12-06,white large calf leather handbag with strap,4202.21
2026-12-14,black V-neck cotton pullover,6110.20
2026-12-14,small stainless steel colander,7323.93
2026-12-15,men's navy ribbed cardigan,6110.11
2026-12-16,men's grey ribbed merino wool cardigan,6110.11
2026-12-18,women's grey ribbed wool pullover,6110.11
2026-12-19,unisex V-neck cardigan,6110.11
2026-12-19,unisex black V-neck cotton tee,6109.10
2026-12-20,unisex red cotton jersey T-shirt,6109.10
2026-12-22,kids' navy crew neck cotton T-shirt,6109.10
2026-12-22,navy small kitchen melamine cup,3924.10
2026-12-25,small stainless steel saucepan with lid,7323.93
2026-12-26,men's white viscose T-shirt,6109.90
2026-12-28,M8 black steel machine screw,7318.15
2026-12-28,large stainless steel bowl,7323.93
