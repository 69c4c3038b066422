{
  "dishes": [
    {
      "name": "Mashed potatoes",
      "jobs": [
        {
          "usual": {
            "title": "Peel and cut up the potatoes",
            "minutes": 8,
            "extra": 2
          },
          "effort": "hands_on",
          "place": "counter",
          "may_wait": 45,
          "quicker": {
            "title": "Leave the skins on, and just cut up the potatoes",
            "minutes": 3,
            "extra": 0
          }
        },
        {
          "usual": {
            "title": "Put the potatoes on in salted water",
            "minutes": 2,
            "extra": 0
          },
          "effort": "hands_on",
          "place": "burner",
          "may_wait": 0
        },
        {
          "usual": {
            "title": "The potatoes come to a boil and cook",
            "minutes": 22,
            "extra": 0
          },
          "effort": "waiting",
          "place": "burner",
          "may_wait": 4
        },
        {
          "usual": {
            "title": "Drain, mash with butter, and spoon into a bowl",
            "minutes": 5,
            "extra": 0
          },
          "effort": "hands_on",
          "place": "pan",
          "may_wait": 10
        }
      ],
      "degrees": 400,
      "keeps_warm": 30
    }
  ],
  "kitchen": {
    "burners": 4,
    "pans": 2,
    "pace": "steady"
  },
  "mealtime": 1080,
  "last_plan": {
    "dinner": {
      "courses": [
        {
          "dish": {
            "name": "Mashed potatoes",
            "jobs": [
              {
                "usual": {
                  "title": "Peel and cut up the potatoes",
                  "minutes": 8,
                  "extra": 0
                },
                "effort": "hands_on",
                "place": "counter",
                "may_wait": 45,
                "quicker": {
                  "title": "Leave the skins on, and just cut up the potatoes",
                  "minutes": 3,
                  "extra": 0
                }
              },
              {
                "usual": {
                  "title": "Put the potatoes on in salted water",
                  "minutes": 2,
                  "extra": 0
                },
                "effort": "hands_on",
                "place": "burner",
                "may_wait": 0
              },
              {
                "usual": {
                  "title": "The potatoes come to a boil and cook",
                  "minutes": 22,
                  "extra": 0
                },
                "effort": "waiting",
                "place": "burner",
                "may_wait": 4
              },
              {
                "usual": {
                  "title": "Drain, mash with butter, and spoon into a bowl",
                  "minutes": 5,
                  "extra": 0
                },
                "effort": "hands_on",
                "place": "pan",
                "may_wait": 10
              }
            ],
            "degrees": 400,
            "keeps_warm": 30
          },
          "shortcuts": []
        }
      ],
      "kitchen": {
        "burners": 4,
        "pans": 2,
        "pace": "steady"
      },
      "mealtime": 1080,
      "available": 300
    },
    "slots": [
      {
        "course": 0,
        "job": 0,
        "is_move": false,
        "effort": "hands_on",
        "place": "counter",
        "degrees": 400,
        "start": -37,
        "end": -29,
        "until": -29,
        "late": 0
      },
      {
        "course": 0,
        "job": 1,
        "is_move": false,
        "effort": "hands_on",
        "place": "burner",
        "degrees": 400,
        "start": -29,
        "end": -27,
        "until": -27,
        "late": 0
      },
      {
        "course": 0,
        "job": 2,
        "is_move": false,
        "effort": "waiting",
        "place": "burner",
        "degrees": 400,
        "start": -27,
        "end": -5,
        "until": -5,
        "late": 0
      },
      {
        "course": 0,
        "job": 3,
        "is_move": false,
        "effort": "hands_on",
        "place": "pan",
        "degrees": 400,
        "start": -5,
        "end": 0,
        "until": 0,
        "late": 0
      }
    ]
  }
}