{
  "question": "Should I move?",
  "voices": [
    "Cautious",
    "Restless"
  ],
  "entries": [
    {
      "voice": 0,
      "act": {
        "statement": "We have no savings."
      }
    },
    {
      "voice": 1,
      "act": {
        "statement": "I'm wilting here."
      }
    },
    {
      "voice": 1,
      "act": {
        "response": [
          0,
          {
            "object": "Savings can wait."
          }
        ]
      }
    },
    {
      "voice": 0,
      "act": {
        "response": [
          2,
          {
            "agree": "They can, a little."
          }
        ]
      }
    },
    {
      "voice": 0,
      "act": {
        "response": [
          1,
          {
            "agree": null
          }
        ]
      }
    },
    {
      "voice": 1,
      "act": {
        "statement": "I mean it."
      }
    },
    {
      "voice": 0,
      "act": {
        "response": [
          5,
          {
            "object": "Not yet."
          }
        ]
      }
    },
    {
      "voice": 1,
      "act": {
        "response": [
          6,
          {
            "object": "Then when?"
          }
        ]
      }
    },
    {
      "voice": 0,
      "act": {
        "response": [
          7,
          {
            "agree": null
          }
        ]
      }
    },
    {
      "voice": 0,
      "act": {
        "response": [
          6,
          "stand"
        ]
      }
    }
  ]
}
