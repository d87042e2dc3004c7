{"at":"2027-01-05T20:00:00Z","event":"queued","ticket":"t1","region":"eu-west","players":["ann"]}
{"at":"2027-01-05T20:00:10Z","event":"queued","ticket":"t2","region":"us-east","players":["cy"]}
{"at":"2027-01-05T20:00:30Z","event":"matched","ticket":"t1"}
{"at":"2027-01-05T20:00:35Z","event":"matched","ticket":"t2"}
{"at":"2027-01-05T20:00:40Z","event":"confirmed","ticket":"t2"}
{"at":"2027-01-05T20:00:50Z","event":"canceled","ticket":"t1","reason":"match_declined"}
{"at":"2027-01-05T20:00:52Z","event":"queued","ticket":"t3","region":"eu-west","players":["ann"]}
{"at":"2027-01-05T20:00:55Z","event":"entered","player":"cy"}
{"at":"2027-01-05T20:01:00Z","event":"queued","ticket":"t4","region":"us-east","players":["dee"]}
{"at":"2027-01-05T20:01:40Z","event":"matched","ticket":"t4"}
{"at":"2027-01-05T20:02:00Z","event":"canceled","ticket":"t4","reason":"match_declined"}
{"at":"2027-01-05T20:02:01Z","event":"queued","ticket":"t5","region":"us-east","players":["dee"]}
{"at":"2027-01-05T20:02:20Z","event":"canceled","ticket":"t3","reason":"party_changed"}
{"at":"2027-01-05T20:02:30Z","event":"queued","ticket":"t6","region":"eu-west","players":["ann","bob"]}
{"at":"2027-01-05T20:03:00Z","event":"matched","ticket":"t6"}
{"at":"2027-01-05T20:03:10Z","event":"confirmed","ticket":"t6"}
{"at":"2027-01-05T20:06:10Z","event":"canceled","ticket":"t6","reason":"server_failed"}
{"at":"2027-01-05T20:06:11Z","event":"queued","ticket":"t7","region":"eu-west","players":["ann","bob"]}
{"at":"2027-01-05T20:06:39Z","event":"matched","ticket":"t7"}
{"at":"2027-01-05T20:06:40Z","event":"canceled","ticket":"t5","reason":"player_canceled"}
{"at":"2027-01-05T20:06:47Z","event":"confirmed","ticket":"t7"}
{"at":"2027-01-05T20:08:47Z","event":"canceled","ticket":"t7","reason":"server_failed"}
{"at":"2027-01-05T20:08:48Z","event":"queued","ticket":"t8","region":"eu-west","players":["ann","bob"]}
{"at":"2027-01-05T20:09:20Z","event":"matched","ticket":"t8"}
{"at":"2027-01-05T20:09:30Z","event":"confirmed","ticket":"t8"}
{"at":"2027-01-05T20:10:00Z","event":"entered","player":"ann"}
{"at":"2027-01-05T20:10:04Z","event":"entered","player":"bob"}
