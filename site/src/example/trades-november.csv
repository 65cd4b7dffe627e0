Reference,Code,Buy or sell,Quantity,Amount,Trade date,Settlement date
T-2035,OSPR,Buy,50000,52110.00,17/11/2026,19/11/2026
T-2038,LOWT,Buy,9000,63270.00,26/11/2026,30/11/2026
T-2041,BRCK,Buy,15000,92250.00,27/11/2026,01/12/2026
T-2043,INGL,Sell,10000,57650.00,30/11/2026,02/12/2026
T-2044,ELSW,Buy,200,29071.00,30/11/2026,01/12/2026
