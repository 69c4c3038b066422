{
  "dishes": [
    {
      "name": "Bread",
      "jobs": [
        {
          "usual": {
            "title": "It bakes",
            "minutes": 20,
            "extra": 0
          },
          "effort": "waiting",
          "place": "oven",
          "may_wait": 0
        },
        {
          "usual": {
            "title": "It cools",
            "minutes": 10,
            "extra": 0
          },
          "effort": "waiting",
          "place": "counter",
          "may_wait": 0
        }
      ],
      "degrees": 400,
      "keeps_warm": 0
    },
    {
      "name": "Pork chops",
      "jobs": [
        {
          "usual": {
            "title": "Season the chops",
            "minutes": 3,
            "extra": 0
          },
          "effort": "hands_on",
          "place": "counter",
          "may_wait": 20
        },
        {
          "usual": {
            "title": "Fry the chops",
            "minutes": 12,
            "extra": 0
          },
          "effort": "hands_on",
          "place": "burner",
          "may_wait": 0
        },
        {
          "usual": {
            "title": "The chops rest",
            "minutes": 3,
            "extra": 0
          },
          "effort": "waiting",
          "place": "counter",
          "may_wait": 7
        }
      ],
      "degrees": 400,
      "keeps_warm": 10
    }
  ],
  "kitchen": {
    "burners": 4,
    "pans": 2,
    "pace": "steady"
  },
  "mealtime": 1080,
  "last_plan": {
    "dinner": {
      "courses": [
        {
          "dish": {
            "name": "Bread",
            "jobs": [
              {
                "usual": {
                  "title": "It bakes",
                  "minutes": 20,
                  "extra": 0
                },
                "effort": "waiting",
                "place": "oven",
                "may_wait": 0
              },
              {
                "usual": {
                  "title": "It cools",
                  "minutes": 10,
                  "extra": 0
                },
                "effort": "waiting",
                "place": "counter",
                "may_wait": 0
              }
            ],
            "degrees": 400,
            "keeps_warm": 0
          },
          "shortcuts": []
        },
        {
          "dish": {
            "name": "Pork chops",
            "jobs": [
              {
                "usual": {
                  "title": "Season the chops",
                  "minutes": 3,
                  "extra": 0
                },
                "effort": "hands_on",
                "place": "counter",
                "may_wait": 20
              },
              {
                "usual": {
                  "title": "Fry the chops",
                  "minutes": 12,
                  "extra": 0
                },
                "effort": "hands_on",
                "place": "burner",
                "may_wait": 0
              },
              {
                "usual": {
                  "title": "The chops rest",
                  "minutes": 3,
                  "extra": 0
                },
                "effort": "waiting",
                "place": "counter",
                "may_wait": 7
              }
            ],
            "degrees": 400,
            "keeps_warm": 10
          },
          "shortcuts": []
        }
      ],
      "kitchen": {
        "burners": 4,
        "pans": 2,
        "pace": "steady"
      },
      "mealtime": 1080,
      "available": 300
    },
    "slots": [
      {
        "course": 0,
        "job": 0,
        "effort": "waiting",
        "place": "oven",
        "degrees": 400,
        "start": -30,
        "end": -10,
        "until": -10
      },
      {
        "course": 0,
        "job": 1,
        "effort": "waiting",
        "place": "counter",
        "degrees": 400,
        "start": -10,
        "end": 0,
        "until": 0
      },
      {
        "course": 1,
        "job": 0,
        "effort": "hands_on",
        "place": "counter",
        "degrees": 400,
        "start": -18,
        "end": -15,
        "until": -15
      },
      {
        "course": 1,
        "job": 1,
        "effort": "hands_on",
        "place": "burner",
        "degrees": 400,
        "start": -15,
        "end": -3,
        "until": -3
      },
      {
        "course": 1,
        "job": 2,
        "effort": "waiting",
        "place": "counter",
        "degrees": 400,
        "start": -3,
        "end": 0,
        "until": 0
      },
      {
        "course": 0,
        "effort": "hands_on",
        "place": "oven",
        "degrees": 400,
        "start": -46,
        "end": -45,
        "until": -10
      }
    ]
  }
}