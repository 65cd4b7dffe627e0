Thorne Asset Management
Portfolio valuation as at 30 November 2026

Code,Name,Quantity,Price,Currency,Exchange rate,Market value
ALDW,Aldwick Water,120000,8.42,GBP,1,1010400.00
BRCK,Brackley Foods,85000,6.18,GBP,1,525300.00
CALD,Caldmore Engineering,60000,11.35,GBP,1,681000.00
DUNM,Dunmere Pharmaceuticals,18000,9.40,GBP,1,169200.00
ELSW,Elsworth Software,5200,184.60,USD,0.7874,755841.01
FENW,Fenwick Stores,48000,3.26,GBP,1,156480.00
GRAU,Graubach Maschinen,9400,72.15,EUR,0.8562,580683.40
HART,Hartley Property Trust,250000,2.148,GBP,1,537000.00
INGL,Ingleby Mining,22000,5.74,GBP,1,126280.00
KEST,Kestrel Networks,35000,12.20,GBP,1,427000.00
LOWT,Lowther Insurance,60000,7.05,GBP,1,423000.00
MORI,Morioka Robotics,30000,4120,JPY,0.005138,635056.80
OSPR,Osprey Global Bond Fund,900000,1.0432,GBP,1,938880.00
0731562,Pennant Shipping,8000,3.75,GBP,1,30000.00
QRLY,Quarley Mills plc,5000,4.40,GBP,1,22000.00
TR32,Treasury 4.25% 2032,1500000,99.12,GBP,1,1491562.50
