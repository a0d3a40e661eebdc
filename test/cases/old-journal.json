{
  "question": "Should I move?",
  "voices": [
    "Cautious",
    "Restless"
  ],
  "entries": [
    {
      "voice": 0,
      "act": {
        "statement": "We have no savings."
      }
    },
    {
      "voice": 1,
      "act": {
        "statement": "I'm wilting here."
      }
    },
    {
      "voice": 1,
      "act": {
        "response": [
          0,
          {
            "object": "Savings can wait."
          }
        ]
      }
    },
    {
      "voice": 0,
      "act": {
        "response": [
          2,
          {
            "object": "They can't."
          }
        ]
      }
    },
    {
      "voice": 1,
      "act": {
        "response": [
          3,
          {
            "agree": null
          }
        ]
      }
    },
    {
      "voice": 1,
      "act": {
        "response": [
          2,
          "stand"
        ]
      }
    },
    {
      "voice": 0,
      "act": {
        "response": [
          1,
          {
            "agree": null
          }
        ]
      }
    },
    {
      "voice": 1,
      "act": {
        "wording": [
          1,
          "Go in May."
        ]
      }
    },
    {
      "voice": 0,
      "act": {
        "response": [
          7,
          {
            "agree": null
          }
        ]
      }
    },
    {
      "voice": 1,
      "act": {
        "response": [
          7,
          {
            "agree": null
          }
        ]
      }
    }
  ]
}
