{"client_families":{"companies":[[1,{"name":"Alder","former_names":[],"ledger":{"transfers":[{"day":"2000-01-01","seller":"untraced","buyer":"independent","share":100.00}]}}],[2,{"name":"Birch","former_names":[],"ledger":{"transfers":[{"day":"2000-01-01","seller":"untraced","buyer":"independent","share":100.00},{"day":"2010-01-01","seller":"independent","buyer":{"company":1},"share":25.00},{"day":"2010-01-01","seller":"independent","buyer":{"company":3},"share":30.00}]}}],[3,{"name":"Alder Inc","former_names":[],"ledger":{"transfers":[{"day":"2000-01-01","seller":"untraced","buyer":"independent","share":100.00}]}}]],"matters":[[4,{"title":"Alder v Birch","clients":[1],"opponents":[2],"opened":"2020-01-01"}],[5,{"title":"Alder v Alder Inc","clients":[1],"opponents":[3],"opened":"2020-01-01"}]],"decisions":[{"facts":{"client":1,"opponent":2,"is_conflict":false,"path":{"head":1,"first":[],"second":[{"company":2,"stakes":[{"holder":{"company":1},"share":25.00}],"is_control":false}]},"matters":[[4,"client"],[5,"client"],[4,"opponent"]]},"ruling":"consent","lawyer":"I. Okafor","note":"","day":"2025-01-01"},{"facts":{"client":1,"opponent":3,"is_conflict":false,"path":{"head":1,"first":[],"second":[]},"matters":[[4,"client"],[5,"client"],[5,"opponent"]]},"ruling":"consent","lawyer":"I. Okafor","note":"","day":"2025-01-01"}],"policy":{"control":50.00,"significant":20.00,"lookback_months":24},"next_id":6}}
