{
  "languages": {
    "cpp": {
      "build": ["g++", "-O2", "-o", "{program}", "{source}"],
      "run": ["{program}"],
      "control": "#include <cstdio>\nint main() {}"
    },
    "py": {"run": ["python3", "{source}"], "control": "pass"}
  },
  "problems": [
    {
      "name": "sum",
      "time_ms": 1000,
      "groups": [
        {"name": "small", "points": 30, "tests": ["small-*"]},
        {"name": "all", "points": 70, "tests": ["small-*", "large-*"]}
      ]
    },
    {
      "name": "pair",
      "time_ms": 1000,
      "checker": "check.sh",
      "groups": [{"name": "all", "points": 50, "tests": ["*"]}]
    }
  ]
}
