{
  "question": "Should I move?",
  "voices": [
    "Işık",
    "IŞIK"
  ],
  "entries": [
    {
      "voice": 0,
      "act": {
        "statement": "We have no savings."
      }
    },
    {
      "voice": 1,
      "act": {
        "statement": "I'm wilting here."
      }
    },
    {
      "voice": 1,
      "act": {
        "response": [
          0,
          {
            "object": "Savings can wait."
          }
        ]
      }
    },
    {
      "voice": 0,
      "act": {
        "response": [
          2,
          {
            "object": "They can't."
          }
        ]
      }
    },
    {
      "voice": 1,
      "act": {
        "response": [
          3,
          "pass"
        ]
      }
    },
    {
      "voice": 0,
      "act": {
        "response": [
          3,
          "withdraw"
        ]
      }
    },
    {
      "act": {
        "arrival": "ışık"
      }
    }
  ]
}
