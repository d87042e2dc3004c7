{
  "median_ticket_search_ms": 10000,
  "overall": {
    "waits": 1,
    "played": {
      "waits": 1,
      "restarts": 1,
      "median_ms": 60000,
      "p90_ms": 60000,
      "longest_ms": 60000,
      "mean": {
        "total_ms": 60000,
        "searching_ms": 23000,
        "confirming_ms": 20000,
        "startup_ms": 17000
      }
    },
    "gave_up": null,
    "unfinished": 0,
    "lost": 0,
    "causes": [
      {
        "cause": "match_declined",
        "restarts": 1,
        "mean_cost_ms": 26000
      }
    ]
  },
  "groups": [
    {
      "region": "us-east",
      "party_size": 1,
      "tally": {
        "waits": 1,
        "played": {
          "waits": 1,
          "restarts": 1,
          "median_ms": 60000,
          "p90_ms": 60000,
          "longest_ms": 60000,
          "mean": {
            "total_ms": 60000,
            "searching_ms": 23000,
            "confirming_ms": 20000,
            "startup_ms": 17000
          }
        },
        "gave_up": null,
        "unfinished": 0,
        "lost": 0,
        "causes": [
          {
            "cause": "match_declined",
            "restarts": 1,
            "mean_cost_ms": 26000
          }
        ]
      }
    }
  ],
  "tickets_never_queued": 1,
  "entries_without_wait": 1,
  "invalid_lines": 0
}
