{"name":"Bakers' Scheme","currency":"GBP","tolerance":0.50,"is_example":false,"activity":[{"trade":{"reference":"T1","code":"A","quantity":100.0000,"amount":0.00,"dealt":"2026-10-27","settles":"2026-11-03"}},{"trade":{"reference":"T2","code":"A","quantity":50.0000,"amount":0.00,"dealt":"2026-10-27","settles":"2026-11-03"}},{"trade":{"reference":"T3","code":"A","quantity":30.0000,"amount":0.00,"dealt":"2026-10-27","settles":"2026-11-03"}},{"trade":{"reference":"T4","code":"A","quantity":7.0000,"amount":0.00,"dealt":"2026-10-27","settles":"2026-11-03"}}],"matches":[],"month":{"manager":{"source":"pasted rows","date":"2026-11-30","lines":[{"code":"X","name":"","quantity":100.0000,"quote":{"currency":"GBP","price":1.00000000,"rate":1.0000000000},"value":100.00},{"code":"A","name":"","quantity":1187.0000,"quote":{"currency":"GBP","price":10.00000000,"rate":1.0000000000},"value":11870.00}]},"custodian":{"source":"pasted rows","date":"2026-11-30","lines":[{"code":"X","name":"","quantity":100.0000,"quote":{"currency":"GBP","price":1.00000000,"rate":1.0000000000},"value":100.00},{"code":"A","name":"","quantity":1007.0000,"quote":{"currency":"GBP","price":10.00000000,"rate":1.0000000000},"value":10070.00}]},"review":{"acceptances":[{"code":"A","part":{"cause":{"unsettled":{"reference":"T2","code":"A","quantity":50.0000,"amount":0.00,"dealt":"2026-10-27","settles":"2026-11-03"}},"quantity":50.0000,"amount":500.00},"note":"","is_confirmed":false,"has_expired":false},{"code":"A","part":{"cause":{"unsettled":{"reference":"T3","code":"A","quantity":30.0000,"amount":0.00,"dealt":"2026-10-27","settles":"2026-11-03"}},"quantity":30.0000,"amount":300.00},"note":"","is_confirmed":false,"has_expired":false},{"code":"A","part":{"cause":{"unsettled":{"reference":"T4","code":"A","quantity":7.0000,"amount":0.00,"dealt":"2026-10-27","settles":"2026-11-03"}},"quantity":7.0000,"amount":70.00},"note":"","is_confirmed":false,"has_expired":false},{"code":"A","part":{"cause":{"unsettled":{"reference":"T1","code":"A","quantity":100.0000,"amount":0.00,"dealt":"2026-10-27","settles":"2026-11-03"}},"quantity":100.0000,"amount":1000.00},"note":"The bank's advice.","is_confirmed":true,"has_expired":true}]},"follow_ups":{},"review_date":"2026-11-30","opening_matches":[],"taken_out":[]},"closed":[{"date":"2026-10-31","reviewed_on":"2026-10-31","manager":{"listed_on":"2026-10-31","stated":11970.00,"carried":11970.00},"custodian":{"listed_on":"2026-10-31","stated":10100.00,"carried":10100.00},"explained":1870.00,"remainder":0.00,"holding_count":2,"findings":[{"code":"A","name":"A","difference":1870.00,"explained":1870.00,"remainder":0.00,"verdicts":[{"part":{"cause":{"unsettled":{"reference":"T1","code":"A","quantity":100.0000,"amount":0.00,"dealt":"2026-10-27","settles":"2026-11-03"}},"quantity":100.0000,"amount":1000.00},"standing":"explained","note":""},{"part":{"cause":{"unsettled":{"reference":"T2","code":"A","quantity":50.0000,"amount":0.00,"dealt":"2026-10-27","settles":"2026-11-03"}},"quantity":50.0000,"amount":500.00},"standing":"explained","note":""},{"part":{"cause":{"unsettled":{"reference":"T3","code":"A","quantity":30.0000,"amount":0.00,"dealt":"2026-10-27","settles":"2026-11-03"}},"quantity":30.0000,"amount":300.00},"standing":"explained","note":""},{"part":{"cause":{"unsettled":{"reference":"T4","code":"A","quantity":7.0000,"amount":0.00,"dealt":"2026-10-27","settles":"2026-11-03"}},"quantity":7.0000,"amount":70.00},"standing":"explained","note":""}],"follow_up":"","other_codes":[]}],"cleared":[],"drifts":[],"news":{"by_code":0,"made":[],"taken_out":[]}}],"removed":[],"last_month":{"manager":{"source":"pasted rows","date":"2026-10-31","lines":[{"code":"X","name":"","quantity":100.0000,"quote":{"currency":"GBP","price":1.00000000,"rate":1.0000000000},"value":100.00},{"code":"A","name":"","quantity":1187.0000,"quote":{"currency":"GBP","price":10.00000000,"rate":1.0000000000},"value":11870.00}]},"custodian":{"source":"pasted rows","date":"2026-10-31","lines":[{"code":"X","name":"","quantity":100.0000,"quote":{"currency":"GBP","price":1.00000000,"rate":1.0000000000},"value":100.00},{"code":"A","name":"","quantity":1000.0000,"quote":{"currency":"GBP","price":10.00000000,"rate":1.0000000000},"value":10000.00}]},"review":{"acceptances":[{"code":"A","part":{"cause":{"unsettled":{"reference":"T1","code":"A","quantity":100.0000,"amount":0.00,"dealt":"2026-10-27","settles":"2026-11-03"}},"quantity":100.0000,"amount":1000.00},"note":"","is_confirmed":false,"has_expired":false},{"code":"A","part":{"cause":{"unsettled":{"reference":"T2","code":"A","quantity":50.0000,"amount":0.00,"dealt":"2026-10-27","settles":"2026-11-03"}},"quantity":50.0000,"amount":500.00},"note":"","is_confirmed":false,"has_expired":false},{"code":"A","part":{"cause":{"unsettled":{"reference":"T3","code":"A","quantity":30.0000,"amount":0.00,"dealt":"2026-10-27","settles":"2026-11-03"}},"quantity":30.0000,"amount":300.00},"note":"","is_confirmed":false,"has_expired":false},{"code":"A","part":{"cause":{"unsettled":{"reference":"T4","code":"A","quantity":7.0000,"amount":0.00,"dealt":"2026-10-27","settles":"2026-11-03"}},"quantity":7.0000,"amount":70.00},"note":"","is_confirmed":false,"has_expired":false}]},"follow_ups":{},"review_date":"2026-10-31","opening_matches":[],"taken_out":[]},"earlier_counts":[]}
