{
  "services": {
    "db": {
      "run": ["python3", "-u", "shop.py", "db", "{{db.sql.port}}"],
      "ports": ["sql"],
      "ready": [{"log": "accepting connections"}, {"tcp": {"port": "sql"}}]
    },
    "queue": {
      "run": ["sh", "-c", "sleep 0.2; touch \"$0/orders\"; exec sleep 3600", "{{queue.dir}}"],
      "ready": [{"file": "{{queue.dir}}/orders"}]
    },
    "api": {
      "run": ["python3", "-u", "shop.py", "api", "{{api.dir}}/api.ini"],
      "needs": ["db", "seed", "queue"],
      "ports": ["web"],
      "env": {"DB_ADDRESS": "{{db.sql}}"},
      "files": {"api.ini": "[api]\nport = {{api.web.port}}\nqueue = {{queue.dir}}/orders\n"},
      "ready": [{"http": {"port": "web", "path": "/health", "times": 2}}]
    }
  },
  "jobs": {
    "seed": {"run": ["python3", "shop.py", "seed", "{{db.sql}}"], "needs": ["db"]}
  },
  "tests": {
    "orders": {"run": ["python3", "shop.py", "order", "http://{{api.web}}/pen"], "needs": ["api"]},
    "sold-out": {"run": ["python3", "shop.py", "order", "http://{{api.web}}/ink"], "needs": ["api"]},
    "crash": {"run": ["python3", "shop.py", "crash", "{{db.sql}}"], "needs": ["db"]}
  }
}
