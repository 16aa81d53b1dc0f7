renewals journal 1658983144
20c98c84 {"accounts":[{"customer":"ann","standing":"paid","term":{"plan":{"name":"weekly","cents":300,"days":7,"trial_days":0},"ends":"2027-03-08T09:00:00.017901Z","cents":300},"plan":{"name":"weekly","cents":300,"days":7,"trial_days":0},"wallet":{"cards":[{"card":"visa","declines":[],"readiness":"ready"}]},"is_canceled":false,"credit":0,"total_paid":300,"periods_paid":1,"attempts":0,"silences":0,"ask_at":"2027-03-01T09:00:00.010181Z","was_rejected":false}],"closed_cards":[],"last_action":1,"last_notice":3,"outbox":[]}
62e212e8 
