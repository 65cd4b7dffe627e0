{"name":"Bakers' Scheme","currency":"GBP","tolerance":0.50,"is_example":false,"activity":[],"month":{"review":{"acceptances":[]},"follow_ups":{}},"closed":[{"date":"2026-10-31","reviewed_on":"2026-10-31","manager":{"listed_on":"2026-10-31","stated":994100.00,"carried":994100.00},"custodian":{"listed_on":"2026-10-31","stated":100.00,"carried":100.00},"explained":4000.00,"remainder":990000.00,"holding_count":2,"findings":[{"code":"G","name":"G","difference":994000.00,"explained":4000.00,"remainder":990000.00,"verdicts":[{"part":{"cause":"missing","quantity":1000000.0000,"amount":990000.00},"standing":"open","note":""},{"part":{"cause":"valuation","quantity":0.0000,"amount":4000.00},"standing":"explained","note":""}],"follow_up":""}],"cleared":[]}],"last_month":{"manager":{"source":"pasted rows","date":"2026-10-31","lines":[{"code":"X","name":"","quantity":100.0000,"quote":{"currency":"GBP","price":1.00000000,"rate":1.0000000000},"value":100.00},{"code":"G","name":"","quantity":1000000.0000,"quote":{"currency":"GBP","price":0.99000000,"rate":1.0000000000},"value":994000.00}]},"custodian":{"source":"pasted rows","date":"2026-10-31","lines":[{"code":"X","name":"","quantity":100.0000,"quote":{"currency":"GBP","price":1.00000000,"rate":1.0000000000},"value":100.00}]},"review":{"acceptances":[{"code":"G","part":{"cause":"valuation","quantity":0.0000,"amount":4000.00},"note":"","is_confirmed":false}]},"follow_ups":{},"review_date":"2026-10-31"}}
