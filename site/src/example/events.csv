Type,Code,Date,New shares,Old shares,New code
Split,DUNM,16/11/2026,3,2,
Split,CALD,30/11/2026,2,1,
Merger,JURA,30/11/2026,1,4,KEST
