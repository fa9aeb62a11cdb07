"""A stand-in routing service, for a city with a grid of streets. Usage: routing_service.py PORT"""
import http.server
import json
import math
import sys
import threading

METERS_PER_DEGREE = 111_195
METERS_PER_SECOND = 8


def driving_seconds(start, end):
    north = abs(start["lat"] - end["lat"])
    east = abs(start["lon"] - end["lon"]) * math.cos(math.radians(end["lat"]))
    return round((north + east) * METERS_PER_DEGREE / METERS_PER_SECOND)


class Handler(http.server.BaseHTTPRequestHandler):
    protocol_version = "HTTP/1.1"
    wbufsize = -1

    def do_POST(self):
        question = json.loads(self.rfile.read(int(self.headers["Content-Length"])))
        seconds = [driving_seconds(car, question["to"]) for car in question["from"]]
        body = json.dumps({"seconds": seconds}).encode()
        self.send_response(200)
        self.send_header("Content-Length", str(len(body)))
        self.end_headers()
        self.wfile.write(body)

    def log_message(self, *_):
        pass


class Server(http.server.ThreadingHTTPServer):
    request_queue_size = 128


def start(port=0):
    """Serves in the background until the process ends, and returns the URL."""
    server = Server(("127.0.0.1", port), Handler)
    threading.Thread(target=server.serve_forever, daemon=True).start()
    return f"http://127.0.0.1:{server.server_port}"


if __name__ == "__main__":
    Server(("127.0.0.1", int(sys.argv[1])), Handler).serve_forever()
