code,title
39,Plastics
3924,Household articles of plastics
3924.10,Plastic tableware and kitchenware
3924.90,Other plastic household articles
42,Leather and travel goods
4202,Bags and cases
4202.21,Handbags of leather
4202.22,Handbags of plastic sheeting or textile
4202.29,Other handbags
61,Knitted clothing
6109,T-shirts and vests
6109.10,T-shirts of cotton
6109.90,T-shirts of other materials
6110,Sweaters and pullovers
6110.11,Sweaters of wool
6110.12,Sweaters of cashmere
6110.20,Sweaters of cotton
6110.30,Sweaters of man-made fibres
6115,Socks and hosiery
6115.94,Socks of wool
6115.95,Socks of cotton
6115.96,Socks of synthetic fibres
73,Articles of iron or steel
7318,"Screws, bolts, nuts and washers"
7318.14,Self-tapping screws
7318.15,Other screws and bolts
7318.16,Nuts
7323,Household articles of iron or steel
7323.93,Household articles of stainless steel
85,Electrical equipment
8517,Telephones and network equipment
8517.13,Smartphones
8517.14,Other mobile phones
8517.62,Routers and switches
