{
  "median_ticket_search_ms": 20000,
  "overall": {
    "waits": 1,
    "played": {
      "waits": 1,
      "restarts": 1,
      "median_ms": 120000,
      "p90_ms": 120000,
      "longest_ms": 120000,
      "mean": {
        "total_ms": 120000,
        "searching_ms": 55000,
        "confirming_ms": 20000,
        "startup_ms": 45000
      }
    },
    "gave_up": null,
    "unfinished": 0,
    "lost": 0,
    "causes": [
      {
        "cause": "server_failed",
        "restarts": 1,
        "mean_cost_ms": 60000
      }
    ]
  },
  "groups": [
    {
      "region": "eu-west",
      "party_size": 1,
      "tally": {
        "waits": 1,
        "played": {
          "waits": 1,
          "restarts": 1,
          "median_ms": 120000,
          "p90_ms": 120000,
          "longest_ms": 120000,
          "mean": {
            "total_ms": 120000,
            "searching_ms": 55000,
            "confirming_ms": 20000,
            "startup_ms": 45000
          }
        },
        "gave_up": null,
        "unfinished": 0,
        "lost": 0,
        "causes": [
          {
            "cause": "server_failed",
            "restarts": 1,
            "mean_cost_ms": 60000
          }
        ]
      }
    }
  ],
  "periods": [
    {
      "region": "eu-west",
      "start": "2027-01-05T20:00:00.000Z",
      "tally": {
        "waits": 1,
        "played": {
          "waits": 1,
          "restarts": 1,
          "median_ms": 120000,
          "p90_ms": 120000,
          "longest_ms": 120000,
          "mean": {
            "total_ms": 120000,
            "searching_ms": 55000,
            "confirming_ms": 20000,
            "startup_ms": 45000
          }
        },
        "gave_up": null,
        "unfinished": 0,
        "lost": 0,
        "causes": []
      }
    },
    {
      "region": "eu-west",
      "start": "2027-01-05T21:00:00.000Z",
      "tally": {
        "waits": 0,
        "played": null,
        "gave_up": null,
        "unfinished": 0,
        "lost": 0,
        "causes": [
          {
            "cause": "server_failed",
            "restarts": 1,
            "mean_cost_ms": 60000
          }
        ]
      }
    },
    {
      "region": null,
      "start": "2027-01-05T20:00:00.000Z",
      "tally": {
        "waits": 1,
        "played": {
          "waits": 1,
          "restarts": 1,
          "median_ms": 120000,
          "p90_ms": 120000,
          "longest_ms": 120000,
          "mean": {
            "total_ms": 120000,
            "searching_ms": 55000,
            "confirming_ms": 20000,
            "startup_ms": 45000
          }
        },
        "gave_up": null,
        "unfinished": 0,
        "lost": 0,
        "causes": []
      }
    },
    {
      "region": null,
      "start": "2027-01-05T21:00:00.000Z",
      "tally": {
        "waits": 0,
        "played": null,
        "gave_up": null,
        "unfinished": 0,
        "lost": 0,
        "causes": [
          {
            "cause": "server_failed",
            "restarts": 1,
            "mean_cost_ms": 60000
          }
        ]
      }
    }
  ],
  "tickets_never_queued": 0,
  "entries_without_wait": 0,
  "invalid_lines": 0
}
