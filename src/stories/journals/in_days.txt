renewals journal 1928602795
305a9043 {"accounts":[{"customer":"hal","standing":"paid","term":{"plan":{"name":"basic","cents":900,"days":30,"trial_days":0},"ends":"2027-03-31T09:00:00.002601Z","cents":900},"plan":{"name":"basic","cents":900,"days":30,"trial_days":0},"wallet":{"cards":[{"card":"visa","declines":[],"readiness":"ready"}]},"is_canceled":false,"credit":0,"total_paid":900,"periods_paid":1,"attempts":0,"silences":0,"ask_at":"2027-03-01T09:00:00.001181Z","was_rejected":false}],"closed_cards":[],"last_action":1,"last_notice":3,"outbox":[]}
72f424ab 
cc859055 {"accounts":[{"customer":"hal","standing":"paid","term":{"plan":{"name":"basic","cents":900,"days":30,"trial_days":0},"ends":"2027-03-31T09:00:00.002601Z","cents":900},"plan":{"name":"basic","cents":900,"days":30,"trial_days":0},"wallet":{"cards":[{"card":"visa","declines":[],"readiness":"ready"}]},"is_canceled":false,"credit":0,"total_paid":900,"periods_paid":1,"attempts":1,"unanswered":{"customer":"hal","period":2,"attempt":1,"card":"visa","quote":{"plan":{"name":"basic","cents":900,"days":30,"trial_days":0},"credit_used":0,"to_charge":900,"credit_left":0},"replaces_from":"2027-03-31T09:00:00.002601Z"},"silences":0,"ask_at":"2027-03-31T09:01:00.001443Z","was_rejected":false}],"closed_cards":[],"last_action":1,"last_notice":3,"outbox":[]}
