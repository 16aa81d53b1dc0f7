renewals journal 3586144129
85f17a68 {"accounts":[{"customer":"kim","standing":{"trial":false},"term":{"plan":{"name":"monthly_premium","cents":1800,"months":1,"trial_days":7},"ends":"2027-03-08T09:00:00.001140Z","cents":0},"plan":{"name":"monthly_premium","cents":1800,"months":1,"trial_days":7},"wallet":{"cards":[{"card":"junk0","declines":[],"readiness":"ready"},{"card":"junk1","declines":[],"readiness":"ready"},{"card":"junk2","declines":[],"readiness":"ready"},{"card":"junk3","declines":[],"readiness":"ready"},{"card":"junk4","declines":[],"readiness":"ready"},{"card":"junk5","declines":[],"readiness":"ready"},{"card":"junk6","declines":[],"readiness":"ready"},{"card":"junk7","declines":[],"readiness":"ready"},{"card":"junk8","declines":[],"readiness":"ready"},{"card":"junk9","declines":[],"readiness":"ready"},{"card":"junk10","declines":[],"readiness":"ready"},{"card":"junk11","declines":[],"readiness":"ready"},{"card":"good","declines":[],"readiness":"ready"}]},"is_canceled":false,"credit":0,"total_paid":0,"periods_paid":0,"attempts":0,"declines":0,"silences":0,"silences_on_old_cards":0,"last_call":0,"ask_at":"1970-01-01T00:00:00.000Z","was_rejected":false}],"closed_cards":[],"last_action":1,"last_notice":2,"outbox":[]}
d5c03781 
b5df4154 {"accounts":[{"customer":"kim","standing":{"trial":false},"term":{"plan":{"name":"monthly_premium","cents":1800,"months":1,"trial_days":7},"ends":"2027-03-08T09:00:00.001140Z","cents":0},"plan":{"name":"monthly_premium","cents":1800,"months":1,"trial_days":7},"wallet":{"cards":[{"card":"junk0","declines":["do_not_honor"],"readiness":{"resting":"2027-03-09T09:00:03.004379Z"}},{"card":"junk1","declines":["do_not_honor"],"readiness":{"resting":"2027-03-09T09:00:05.007792Z"}},{"card":"junk2","declines":["do_not_honor"],"readiness":{"resting":"2027-03-09T09:00:07.011057Z"}},{"card":"junk3","declines":["do_not_honor"],"readiness":{"resting":"2027-03-09T09:00:09.014443Z"}},{"card":"junk4","declines":["do_not_honor"],"readiness":{"resting":"2027-03-09T09:00:11.017916Z"}},{"card":"junk5","declines":["do_not_honor"],"readiness":{"resting":"2027-03-09T09:00:13.021337Z"}},{"card":"junk6","declines":[],"readiness":"ready"},{"card":"junk7","declines":[],"readiness":"ready"},{"card":"junk8","declines":[],"readiness":"ready"},{"card":"junk9","declines":[],"readiness":"ready"},{"card":"junk10","declines":[],"readiness":"ready"},{"card":"junk11","declines":[],"readiness":"ready"},{"card":"good","declines":[],"readiness":"ready"}]},"is_canceled":false,"credit":0,"total_paid":0,"periods_paid":0,"attempts":7,"declines":6,"unanswered":{"customer":"kim","period":1,"attempt":7,"card":"junk6","quote":{"plan":{"name":"monthly_premium","cents":1800,"months":1,"trial_days":7},"credit_used":0,"to_charge":1800,"credit_left":0,"period":{"billing_day":8,"days":31,"whole_days":31}},"replaces_from":"2027-03-08T09:00:00.001140Z"},"silences":1,"silences_on_old_cards":0,"last_call":13,"ask_at":"2027-03-08T09:00:15.021780Z","was_rejected":true}],"closed_cards":[],"last_action":1,"last_notice":8,"outbox":[]}
