As at,Security ID,Security description,Settled units,Ccy,Local price,FX rate,Value (GBP)
27/11/2026,ALDW,Aldwick Water,"120,000",GBP,8.42,1,"1,010,400.00"
27/11/2026,BRCK,Brackley Foods,"70,000",GBP,6.18,1,"432,600.00"
27/11/2026,CALD,Caldmore Engineering,"30,000",GBP,22.70,1,"681,000.00"
27/11/2026,DUNM,Dunmere Pharmaceuticals,"12,000",GBP,9.40,1,"112,800.00"
27/11/2026,ELSW,Elsworth Software,"5,000",USD,184.10,0.7851,"722,684.55"
27/11/2026,FENW,Fenwick Stores,"41,500",GBP,3.26,1,"135,290.00"
27/11/2026,GRAU,Graubach Maschinen,"9,400",EUR,72.15,0.8541,"579,259.16"
27/11/2026,HART,Hartley Property Trust,"250,000",GBP,2.061,1,"515,250.00"
27/11/2026,INGL,Ingleby Mining,"32,000",GBP,5.74,1,"183,680.00"
27/11/2026,JURA,Jura Telecom,"40,000",GBP,3.05,1,"122,000.00"
27/11/2026,KEST,Kestrel Networks,"25,000",GBP,12.20,1,"305,000.00"
27/11/2026,LOWT,Lowther Insurance,"51,000",GBP,7.05,1,"359,550.00"
27/11/2026,JP3900000005,Morioka Robotics,"30,000",JPY,4120,0.005138,"635,056.80"
27/11/2026,NETH,Netherby Brewery,"2,400",GBP,4.15,1,"9,960.00"
27/11/2026,OSPR,Osprey Global Bond Fund,"900,000",GBP,1.0432,1,"938,880.00"
27/11/2026,GB0007315624,Pennant Shipping Ord 25p,"8,000",GBP,3.75,1,"30,000.00"
27/11/2026,44817,QUARLEY MILLS PLC,"5,000",GBP,4.40,1,"22,000.00"
27/11/2026,TR32,Treasury 4.25% 2032,"1,500,000",GBP,99.12,1,"1,486,800.00"
