"""A toy shop for stack.json: its database, its seed job, its API and its tests."""
import configparser
import http.server
import os
import socket
import sys
import time
import urllib.error
import urllib.request


def ask(address, question):
    host, port = address.split(":")
    with socket.create_connection((host, int(port))) as connection:
        connection.sendall(question.encode() + b"\n")
        return connection.makefile().readline().strip()


def db(port):
    time.sleep(0.3)
    server = socket.create_server(("127.0.0.1", int(port)))
    print("accepting connections")
    shelves = {}
    while True:
        with server.accept()[0] as connection:
            item = connection.makefile().readline().strip()
            if item == "crash":
                sys.exit("fatal: the index is corrupt")
            if "=" in item:
                item, count = item.split("=")
                shelves[item] = int(count)
            if item:
                stock = shelves.get(item, 0)
                print(f"stock of {item}: {stock}")
                connection.sendall(b"%d\n" % stock)


def seed(address):
    """This sets the stock and doesn't add to it, since a job may run more than once."""
    print("pens in stock:", ask(address, "pen=5"))


def api(settings_file):
    settings = configparser.ConfigParser()
    settings.read(settings_file)

    class Handler(http.server.BaseHTTPRequestHandler):
        def do_GET(self):
            status = 200 if self.path == "/health" else self.order(self.path[1:])
            self.send_response(status)
            self.end_headers()

        def order(self, item):
            if ask(os.environ["DB_ADDRESS"], item) == "0":
                return 409
            with open(settings["api"]["queue"], "a") as queue:
                print(item, file=queue)
            return 200

    http.server.HTTPServer(("127.0.0.1", int(settings["api"]["port"])), Handler).serve_forever()


def order(url):
    try:
        urllib.request.build_opener(urllib.request.ProxyHandler({})).open(url)
    except urllib.error.HTTPError as error:
        sys.exit(f"the order was refused with {error.code}")
    print("the order was accepted")


def crash(address):
    ask(address, "crash")
    print("this test noticed nothing")


{"db": db, "seed": seed, "api": api, "order": order, "crash": crash}[sys.argv[1]](sys.argv[2])
