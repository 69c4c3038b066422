{
  "dishes": [
    {
      "name": "Cake",
      "jobs": [
        {
          "usual": {
            "title": "Mix it",
            "minutes": 10,
            "extra": 0
          },
          "effort": "hands_on",
          "place": "counter",
          "may_wait": 0
        },
        {
          "usual": {
            "title": "Put it in",
            "minutes": 1,
            "extra": 0
          },
          "effort": "hands_on",
          "place": "oven",
          "may_wait": 0
        },
        {
          "usual": {
            "title": "It bakes",
            "minutes": 30,
            "extra": 0
          },
          "effort": "waiting",
          "place": "oven",
          "may_wait": 0
        },
        {
          "usual": {
            "title": "Take it out",
            "minutes": 1,
            "extra": 0
          },
          "effort": "hands_on",
          "place": "oven",
          "may_wait": 0
        },
        {
          "usual": {
            "title": "It cools",
            "minutes": 180,
            "extra": 0
          },
          "effort": "waiting",
          "place": "counter",
          "may_wait": 0
        }
      ],
      "degrees": 375,
      "keeps_warm": 0
    },
    {
      "name": "Fish",
      "jobs": [
        {
          "usual": {
            "title": "Put it in",
            "minutes": 1,
            "extra": 0
          },
          "effort": "hands_on",
          "place": "oven",
          "may_wait": 0
        },
        {
          "usual": {
            "title": "It bakes",
            "minutes": 15,
            "extra": 0
          },
          "effort": "waiting",
          "place": "oven",
          "may_wait": 0
        },
        {
          "usual": {
            "title": "Take it out",
            "minutes": 1,
            "extra": 0
          },
          "effort": "hands_on",
          "place": "oven",
          "may_wait": 0
        }
      ],
      "degrees": 375,
      "keeps_warm": 0
    }
  ],
  "kitchen": {
    "burners": 4,
    "pans": 2,
    "pace": "steady"
  },
  "mealtime": 1080,
  "last_plan": {
    "dinner": {
      "courses": [
        {
          "dish": {
            "name": "Cake",
            "jobs": [
              {
                "usual": {
                  "title": "Mix it",
                  "minutes": 10,
                  "extra": 0
                },
                "effort": "hands_on",
                "place": "counter",
                "may_wait": 0
              },
              {
                "usual": {
                  "title": "Put it in",
                  "minutes": 1,
                  "extra": 0
                },
                "effort": "hands_on",
                "place": "oven",
                "may_wait": 0
              },
              {
                "usual": {
                  "title": "It bakes",
                  "minutes": 30,
                  "extra": 0
                },
                "effort": "waiting",
                "place": "oven",
                "may_wait": 0
              },
              {
                "usual": {
                  "title": "Take it out",
                  "minutes": 1,
                  "extra": 0
                },
                "effort": "hands_on",
                "place": "oven",
                "may_wait": 0
              },
              {
                "usual": {
                  "title": "It cools",
                  "minutes": 180,
                  "extra": 0
                },
                "effort": "waiting",
                "place": "counter",
                "may_wait": 0
              }
            ],
            "degrees": 375,
            "keeps_warm": 0
          },
          "shortcuts": []
        },
        {
          "dish": {
            "name": "Fish",
            "jobs": [
              {
                "usual": {
                  "title": "Put it in",
                  "minutes": 1,
                  "extra": 0
                },
                "effort": "hands_on",
                "place": "oven",
                "may_wait": 0
              },
              {
                "usual": {
                  "title": "It bakes",
                  "minutes": 15,
                  "extra": 0
                },
                "effort": "waiting",
                "place": "oven",
                "may_wait": 0
              },
              {
                "usual": {
                  "title": "Take it out",
                  "minutes": 1,
                  "extra": 0
                },
                "effort": "hands_on",
                "place": "oven",
                "may_wait": 0
              }
            ],
            "degrees": 375,
            "keeps_warm": 0
          },
          "shortcuts": []
        }
      ],
      "kitchen": {
        "burners": 4,
        "pans": 2,
        "pace": "steady"
      },
      "mealtime": 1080,
      "available": 300
    },
    "slots": [
      {
        "course": 0,
        "job": 0,
        "effort": "hands_on",
        "place": "counter",
        "degrees": 375,
        "start": -222,
        "end": -212,
        "until": -212
      },
      {
        "course": 0,
        "job": 1,
        "effort": "hands_on",
        "place": "oven",
        "degrees": 375,
        "start": -212,
        "end": -211,
        "until": -211
      },
      {
        "course": 0,
        "job": 2,
        "effort": "waiting",
        "place": "oven",
        "degrees": 375,
        "start": -211,
        "end": -181,
        "until": -181
      },
      {
        "course": 0,
        "job": 3,
        "effort": "hands_on",
        "place": "oven",
        "degrees": 375,
        "start": -181,
        "end": -180,
        "until": -180
      },
      {
        "course": 0,
        "job": 4,
        "effort": "waiting",
        "place": "counter",
        "degrees": 375,
        "start": -180,
        "end": 0,
        "until": 0
      },
      {
        "course": 1,
        "job": 0,
        "effort": "hands_on",
        "place": "oven",
        "degrees": 375,
        "start": -17,
        "end": -16,
        "until": -16
      },
      {
        "course": 1,
        "job": 1,
        "effort": "waiting",
        "place": "oven",
        "degrees": 375,
        "start": -16,
        "end": -1,
        "until": -1
      },
      {
        "course": 1,
        "job": 2,
        "effort": "hands_on",
        "place": "oven",
        "degrees": 375,
        "start": -1,
        "end": 0,
        "until": 0
      },
      {
        "course": 0,
        "effort": "hands_on",
        "place": "oven",
        "degrees": 375,
        "start": -228,
        "end": -227,
        "until": 0
      }
    ]
  }
}