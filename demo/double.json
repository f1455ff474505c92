{
  "sensors": [{"name": "speed", "stale_after_ms": 2000}],
  "helpers": [
    {
      "name": "double",
      "run": "while read ticket n; do echo $ticket $((n * 2)); done",
      "inputs": ["speed"],
      "outputs": ["twice"]
    }
  ]
}
