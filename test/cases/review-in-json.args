--json
