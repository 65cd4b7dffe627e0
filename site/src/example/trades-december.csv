Reference,Code,Buy or sell,Quantity,Amount,Trade date,Settlement date
T-2043,INGL,Sell,10000,57650.00,30/11/2026,02/12/2026
T-2052,ALDW,Sell,6000,51180.00,30/12/2026,04/01/2027
