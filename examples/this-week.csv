pay_week,branch,client,worker,name,phone,kind,work_week,hours,rate,amount
2027-01-03,Downtown,Elm Street Hotel,W105,Elena Evans,555-0104,Basic,,24,15.75,378.00
2027-01-03,Downtown,Elm Street Hotel,W111,Kira Young,555-0110,Basic,,16,15.75,252.00
2027-01-03,Downtown,Elm Street Hotel,W117,Quinn Reyes,555-0116,Basic,,40,15.75,630.00
2027-01-03,Downtown,Elm Street Hotel,W135,Ivo Young,555-0134,Basic,,24,15.75,378.00
2027-01-03,Downtown,Fairview Clinic,W106,Femi Lopez,555-0105,Basic,,40,24.40,976.00
2027-01-03,Downtown,Fairview Clinic,W106,Femi Lopez,555-0105,Basic,2026-12-20,8,24.40,195.20
2027-01-03,Downtown,Fairview Clinic,W112,Luis Foster,555-0111,Basic,,32,24.40,780.80
2027-01-03,Downtown,Fairview Clinic,W112,Luis Foster,555-0111,Bonus,,,,150.00
2027-01-03,Downtown,Fairview Clinic,W118,Rosa Zhang,555-0117,Basic,,32,24.40,780.80
2027-01-03,Downtown,Fairview Clinic,W124,Xavi Silva,555-0123,Basic,,24,24.40,585.60
2027-01-03,Downtown,Fairview Clinic,W130,Dina Lopez,555-0129,Basic,,24,24.40,585.60
2027-01-03,Harbor,Coastal Packing,W109,Imani Ito,555-0108,Basic,2026-12-27,6,16.80,100.80
2027-01-03,Harbor,Coastal Packing,W115,Omar Chen,555-0114,Basic,,24,16.80,1066.00
2027-01-03,Harbor,Coastal Packing,W121,Uma Vega,555-0120,Basic,,40,16.80,672.00
2027-01-03,Harbor,Coastal Packing,W127,Abe Okafor,555-0126,Basic,,40,16.80,672.00
2027-01-03,Harbor,Coastal Packing,W133,Gus Ito,555-0132,Basic,,37.5,16.80,630.00
2027-01-03,Harbor,Dockside Freight,W103,Carla Okafor,555-0102,Basic,,32,21.00,672.00
2027-01-03,Harbor,Dockside Freight,W104,Dev Walsh,555-0103,Basic,,24,21.00,504.00
2027-01-03,Harbor,Dockside Freight,W110,Jon Patel,555-0109,Basic,,40,21.00,840.00
2027-01-03,Harbor,Dockside Freight,W116,Priya Jensen,555-0115,Basic,,40,21.00,840.00
2027-01-03,Harbor,Dockside Freight,W122,Vik Diaz,555-0121,Basic,,24,21.00,504.00
2027-01-03,Harbor,Dockside Freight,W128,Bea Walsh,555-0127,Basic,,40,21.00,840.00
2027-01-03,Harbor,Dockside Freight,W134,Hana Patel,555-0133,Basic,,32,21.00,672.00
2027-01-03,Northside,Acme Logistics,W101,Ana Alvarez,555-0100,Basic,,40,17.50,700.00
2027-01-03,Northside,Acme Logistics,W101,Ana Alvarez,555-0100,Overtime,,5.5,26.250,144.38
2027-01-03,Northside,Acme Logistics,W107,Grace Tran,555-0106,Basic,,40,17.50,700.00
2027-01-03,Northside,Acme Logistics,W107,Grace Tran,555-0106,Overtime,,5.5,26.250,144.38
2027-01-03,Northside,Acme Logistics,W113,Mei Mensah,555-0112,Basic,,40,17.50,700.00
2027-01-03,Northside,Acme Logistics,W113,Mei Mensah,555-0112,Overtime,,4,26.250,105.00
2027-01-03,Northside,Acme Logistics,W119,Sam Gupta,555-0118,Basic,,40,17.50,700.00
2027-01-03,Northside,Acme Logistics,W119,Sam Gupta,555-0118,Overtime,,5.5,26.250,144.38
2027-01-03,Northside,Acme Logistics,W123,Wendy Kowalski,555-0122,Basic,,40,17.50,700.00
2027-01-03,Northside,Acme Logistics,W125,Yara Alvarez,555-0124,Basic,,40,17.50,700.00
2027-01-03,Northside,Acme Logistics,W131,Eli Tran,555-0130,Basic,,40,17.50,700.00
2027-01-03,Northside,Birch Foods,W102,Ben Haddad,555-0101,Basic,,32,17.50,560.00
2027-01-03,Northside,Birch Foods,W108,Hugo Brooks,555-0107,Basic,,32,17.50,560.00
2027-01-03,Northside,Birch Foods,W114,Noor Usman,555-0113,Basic,,40,17.50,700.00
2027-01-03,Northside,Birch Foods,W120,Tomás Novak,555-0119,Basic,,24,17.50,420.00
2027-01-03,Northside,Birch Foods,W126,Zoë Haddad,555-0125,Basic,,40,17.50,700.00
2027-01-03,Northside,Birch Foods,W132,Fay Brooks,555-0131,Basic,,32,17.50,560.00
