{"name":"Test","currency":"GBP","tolerance":0.50,"is_example":false,"activity":[{"trade":{"reference":"T1","code":"A","quantity":100.0000,"amount":0.00,"dealt":"2026-03-13","settles":"2026-03-15"}}],"matches":[],"month":{"manager":{"source":"a test","date":"2026-06-30","lines":[{"code":"A","name":"A plc","quantity":1100.0000,"quote":{"currency":"GBP","price":10.00000000,"rate":1.0000000000},"value":11000.00}]},"custodian":{"source":"a test","date":"2026-06-30","lines":[{"code":"A","name":"A plc","quantity":1000.0000,"quote":{"currency":"GBP","price":10.00000000,"rate":1.0000000000},"value":10000.00}]},"review":{"acceptances":[{"code":"A","part":{"cause":{"unsettled":{"reference":"T1","code":"A","quantity":100.0000,"amount":0.00,"dealt":"2026-03-13","settles":"2026-03-15"}},"quantity":100.0000,"amount":1000.00},"note":"The bank says that it settled.","is_confirmed":true}]},"follow_ups":{},"review_date":"2026-06-30","opening_matches":[],"taken_out":[]},"closed":[{"date":"2026-04-30","reviewed_on":"2026-04-30","manager":{"listed_on":"2026-04-30","stated":11000.00,"carried":11000.00},"custodian":{"listed_on":"2026-04-30","stated":10000.00,"carried":10000.00},"explained":0.00,"remainder":1000.00,"holding_count":1,"findings":[{"code":"A","name":"A plc","difference":1000.00,"explained":0.00,"remainder":1000.00,"verdicts":[{"part":{"cause":{"unsettled":{"reference":"T1","code":"A","quantity":100.0000,"amount":0.00,"dealt":"2026-03-13","settles":"2026-03-15"}},"quantity":100.0000,"amount":1000.00},"standing":"open","note":""}],"open_since":"2026-03-31","follow_up":"","other_codes":[]}],"cleared":[],"drifts":[],"news":{"by_code":0,"made":[],"taken_out":[]}},{"date":"2026-05-30","reviewed_on":"2026-05-30","manager":{"listed_on":"2026-05-30","stated":11000.00,"carried":11000.00},"custodian":{"listed_on":"2026-05-30","stated":10000.00,"carried":10000.00},"explained":0.00,"remainder":1000.00,"holding_count":1,"findings":[{"code":"A","name":"A plc","difference":1000.00,"explained":0.00,"remainder":1000.00,"verdicts":[{"part":{"cause":{"unsettled":{"reference":"T1","code":"A","quantity":100.0000,"amount":0.00,"dealt":"2026-03-13","settles":"2026-03-15"}},"quantity":100.0000,"amount":1000.00},"standing":"open","note":""}],"open_since":"2026-03-31","follow_up":"","other_codes":[]}],"cleared":[],"drifts":[],"news":{"by_code":0,"made":[],"taken_out":[]}}],"removed":[{"manager_on":"2026-03-31","custodian_on":"2026-03-31","doubted":[],"overdue":[["T1","A",100.0000,0.00,"2026-03-13","2026-03-15"]]}],"last_month":{"manager":{"source":"a test","date":"2026-05-30","lines":[{"code":"A","name":"A plc","quantity":1100.0000,"quote":{"currency":"GBP","price":10.00000000,"rate":1.0000000000},"value":11000.00}]},"custodian":{"source":"a test","date":"2026-05-30","lines":[{"code":"A","name":"A plc","quantity":1000.0000,"quote":{"currency":"GBP","price":10.00000000,"rate":1.0000000000},"value":10000.00}]},"review":{"acceptances":[]},"follow_ups":{},"opening_matches":[],"taken_out":[]},"earlier_counts":[]}
