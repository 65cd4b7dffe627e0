{"name":"Bakers' Scheme","currency":"GBP","tolerance":0.50,"is_example":false,"activity":[{"trade":{"reference":"T1","code":"A","quantity":100.0000,"amount":1000.00,"dealt":"2026-10-27","settles":"2026-11-06","first_due":"2026-11-03"}}],"matches":[],"month":{"manager":{"source":"pasted rows","date":"2026-10-31","lines":[{"code":"X","name":"","quantity":100.0000,"quote":{"currency":"GBP","price":1.00000000,"rate":1.0000000000},"value":100.00},{"code":"A","name":"","quantity":1100.0000,"quote":{"currency":"GBP","price":10.00000000,"rate":1.0000000000},"value":11000.00}]},"custodian":{"source":"pasted rows","date":"2026-10-31","lines":[{"code":"X","name":"","quantity":100.0000,"quote":{"currency":"GBP","price":1.00000000,"rate":1.0000000000},"value":100.00},{"code":"A","name":"","quantity":1000.0000,"quote":{"currency":"GBP","price":10.00000000,"rate":1.0000000000},"value":10000.00}]},"review":{"acceptances":[{"code":"A","part":{"cause":{"unsettled":{"reference":"T1","code":"A","quantity":100.0000,"amount":1000.00,"dealt":"2026-10-27","settles":"2026-11-06","first_due":"2026-11-03"}},"quantity":100.0000,"amount":1000.00},"note":"","is_confirmed":false,"has_expired":true}]},"follow_ups":{},"review_date":"2026-11-04","opening_matches":[],"taken_out":[]},"closed":[],"removed":[],"earlier_counts":[]}
