{
  "median_ticket_search_ms": 20000,
  "overall": {
    "waits": 1,
    "played": {
      "waits": 1,
      "restarts": 1,
      "median_ms": 210000,
      "p90_ms": 210000,
      "longest_ms": 210000,
      "mean": {
        "total_ms": 210000,
        "searching_ms": 50000,
        "confirming_ms": 20000,
        "startup_ms": 140000
      }
    },
    "gave_up": null,
    "unfinished": 0,
    "lost": 0,
    "causes": [
      {
        "cause": "server_failed",
        "restarts": 1,
        "mean_cost_ms": 151000
      }
    ]
  },
  "groups": [
    {
      "region": "eu-west",
      "party_size": 1,
      "tally": {
        "waits": 1,
        "played": {
          "waits": 1,
          "restarts": 1,
          "median_ms": 210000,
          "p90_ms": 210000,
          "longest_ms": 210000,
          "mean": {
            "total_ms": 210000,
            "searching_ms": 50000,
            "confirming_ms": 20000,
            "startup_ms": 140000
          }
        },
        "gave_up": null,
        "unfinished": 0,
        "lost": 0,
        "causes": []
      }
    },
    {
      "region": "us-east",
      "party_size": 1,
      "tally": {
        "waits": 0,
        "played": null,
        "gave_up": null,
        "unfinished": 0,
        "lost": 0,
        "causes": [
          {
            "cause": "server_failed",
            "restarts": 1,
            "mean_cost_ms": 151000
          }
        ]
      }
    }
  ],
  "tickets_never_queued": 0,
  "entries_without_wait": 0,
  "invalid_lines": 0
}
