{
  "median_ticket_search_ms": 30000,
  "overall": {
    "waits": 4,
    "played": {
      "waits": 3,
      "restarts": 6,
      "median_ms": 454000,
      "p90_ms": 600000,
      "longest_ms": 600000,
      "mean": {
        "total_ms": 366333,
        "searching_ms": 113000,
        "confirming_ms": 27000,
        "startup_ms": 226333
      }
    },
    "gave_up": {
      "waits": 1,
      "restarts": 1,
      "median_ms": 340000,
      "p90_ms": 340000,
      "longest_ms": 340000,
      "mean": {
        "total_ms": 340000,
        "searching_ms": 320000,
        "confirming_ms": 20000,
        "startup_ms": 0
      }
    },
    "unfinished": 0,
    "lost": 0,
    "causes": [
      {
        "cause": "server_failed",
        "restarts": 4,
        "mean_cost_ms": 189000
      },
      {
        "cause": "match_declined",
        "restarts": 2,
        "mean_cost_ms": 56500
      },
      {
        "cause": "party_changed",
        "restarts": 1,
        "mean_cost_ms": 98000
      }
    ]
  },
  "groups": [
    {
      "region": "eu-west",
      "party_size": 1,
      "tally": {
        "waits": 0,
        "played": null,
        "gave_up": null,
        "unfinished": 0,
        "lost": 0,
        "causes": [
          {
            "cause": "match_declined",
            "restarts": 1,
            "mean_cost_ms": 52000
          },
          {
            "cause": "party_changed",
            "restarts": 1,
            "mean_cost_ms": 98000
          }
        ]
      }
    },
    {
      "region": "eu-west",
      "party_size": 2,
      "tally": {
        "waits": 2,
        "played": {
          "waits": 2,
          "restarts": 6,
          "median_ms": 454000,
          "p90_ms": 600000,
          "longest_ms": 600000,
          "mean": {
            "total_ms": 527000,
            "searching_ms": 157000,
            "confirming_ms": 38000,
            "startup_ms": 332000
          }
        },
        "gave_up": null,
        "unfinished": 0,
        "lost": 0,
        "causes": [
          {
            "cause": "server_failed",
            "restarts": 4,
            "mean_cost_ms": 189000
          }
        ]
      }
    },
    {
      "region": "us-east",
      "party_size": 1,
      "tally": {
        "waits": 2,
        "played": {
          "waits": 1,
          "restarts": 0,
          "median_ms": 45000,
          "p90_ms": 45000,
          "longest_ms": 45000,
          "mean": {
            "total_ms": 45000,
            "searching_ms": 25000,
            "confirming_ms": 5000,
            "startup_ms": 15000
          }
        },
        "gave_up": {
          "waits": 1,
          "restarts": 1,
          "median_ms": 340000,
          "p90_ms": 340000,
          "longest_ms": 340000,
          "mean": {
            "total_ms": 340000,
            "searching_ms": 320000,
            "confirming_ms": 20000,
            "startup_ms": 0
          }
        },
        "unfinished": 0,
        "lost": 0,
        "causes": [
          {
            "cause": "match_declined",
            "restarts": 1,
            "mean_cost_ms": 61000
          }
        ]
      }
    }
  ],
  "tickets_never_queued": 0,
  "entries_without_wait": 0,
  "invalid_lines": 0
}
