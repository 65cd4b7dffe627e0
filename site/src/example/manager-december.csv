Thorne Asset Management
Portfolio valuation as at 31 December 2026

Code,Name,Quantity,Price,Currency,Exchange rate,Market value
ALDW,Aldwick Water,114000,8.55,GBP,1,974700.00
BRCK,Brackley Foods,85000,6.31,GBP,1,536350.00
CALD,Caldmore Engineering,60000,11.80,GBP,1,708000.00
DUNM,Dunmere Pharmaceuticals,18000,9.22,GBP,1,165960.00
ELSW,Elsworth Software,5200,190.25,USD,0.7902,781744.86
FENW,Fenwick Stores,48000,3.11,GBP,1,149280.00
GRAU,Graubach Maschinen,9400,73.40,EUR,0.8570,591295.72
HART,Hartley Property Trust,250000,2.155,GBP,1,538750.00
INGL,Ingleby Mining,22000,5.91,GBP,1,130020.00
KEST,Kestrel Networks,35000,12.48,GBP,1,436800.00
LOWT,Lowther Insurance,60000,7.12,GBP,1,427200.00
MORI,Morioka Robotics,30000,4205,JPY,0.005102,643617.30
OSPR,Osprey Global Bond Fund,900000,1.0467,GBP,1,942030.00
0731562,Pennant Shipping,8000,3.80,GBP,1,30400.00
QRLY,Quarley Mills plc,5000,4.32,GBP,1,21600.00
TR32,Treasury 4.25% 2032,1500000,99.30,GBP,1,1493687.50
