{
  "services": {
    "web": {
      "run": [
        "python3", "-m", "http.server",
        "--bind", "127.0.0.1", "--directory", "{{web.dir}}", "{{web.http.port}}"
      ],
      "ports": ["http"],
      "files": {"hello.txt": "Hello from the stack"},
      "ready": [{"http": {"port": "http", "path": "/hello.txt"}}]
    }
  },
  "tests": {
    "hello": {
      "run": [
        "python3", "-c",
        "import sys, urllib.request as r; print(r.urlopen(sys.argv[1]).read().decode())",
        "http://{{web.http}}/hello.txt"
      ],
      "needs": ["web"]
    }
  }
}
