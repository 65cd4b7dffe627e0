As at,Security ID,Security description,Settled units,Ccy,Local price,FX rate,Value (GBP)
31/12/2026,ALDW,Aldwick Water,"120,000",GBP,8.55,1,"1,026,000.00"
31/12/2026,BRCK,Brackley Foods,"70,000",GBP,6.31,1,"441,700.00"
31/12/2026,CALD,Caldmore Engineering,"60,000",GBP,11.80,1,"708,000.00"
31/12/2026,DUNM,Dunmere Pharmaceuticals,"18,000",GBP,9.22,1,"165,960.00"
31/12/2026,ELSW,Elsworth Software,"5,200",USD,190.25,0.7895,"781,052.35"
31/12/2026,FENW,Fenwick Stores,"41,500",GBP,3.11,1,"129,065.00"
31/12/2026,GRAU,Graubach Maschinen,"9,400",EUR,73.40,0.8570,"591,295.72"
31/12/2026,HART,Hartley Property Trust,"250,000",GBP,2.155,1,"538,750.00"
31/12/2026,INGL,Ingleby Mining,"22,000",GBP,5.91,1,"130,020.00"
31/12/2026,KEST,Kestrel Networks,"35,000",GBP,12.48,1,"436,800.00"
31/12/2026,LOWT,Lowther Insurance,"60,000",GBP,7.12,1,"427,200.00"
31/12/2026,JP3900000005,Morioka Robotics,"30,000",JPY,4205,0.005102,"643,617.30"
31/12/2026,OSPR,Osprey Global Bond Fund,"900,000",GBP,1.0467,1,"942,030.00"
31/12/2026,GB0007315624,Pennant Shipping Ord 25p,"8,000",GBP,3.80,1,"30,400.00"
31/12/2026,44817,QUARLEY MILLS PLC,"5,000",GBP,4.32,1,"21,600.00"
31/12/2026,TR32,Treasury 4.25% 2032,"1,500,000",GBP,99.30,1,"1,489,500.00"
