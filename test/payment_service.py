"""A pretend payment service, for the scripts and for trying the collector out.

    python3 test/payment_service.py [PORT]

It prints its address once it's listening, on a free port if none is given.

It declines a card whose name begins with a reason, such as "closed" or "insufficient_funds-2". It
rejects one that begins with "junk", with status 400. It approves any other, but hangs up without
saying so if the name begins with "silent".
"""
import json
import sys
import threading
from http.server import BaseHTTPRequestHandler, ThreadingHTTPServer

REASONS = ["try_later", "insufficient_funds", "do_not_honor", "expired", "closed"]


class PaymentService(ThreadingHTTPServer):
    request_queue_size = 1024

    def __init__(self, port):
        super().__init__(("127.0.0.1", port), Handler)
        self.url = f"http://127.0.0.1:{self.server_port}"
        self.lock = threading.Lock()
        self.answers = {}
        self.charges = []  # each one that was decided, with its answer

    def answer(self, path, request):
        with self.lock:
            key = request["key"]
            if key not in self.answers:
                self.answers[key] = self.decide(request) if path == "/charges" else {"status": "voided"}
            return self.answers[key]

    def decide(self, charge):
        reason = next((reason for reason in REASONS if charge["card"].startswith(reason)), None)
        answer = {"status": "declined", "reason": reason} if reason else {"status": "approved"}
        self.charges.append({**charge, **answer})
        return answer

    def handle_error(self, request, client_address):
        # A collector that's killed leaves its connections broken.
        if not isinstance(sys.exc_info()[1], ConnectionError):
            super().handle_error(request, client_address)


class Handler(BaseHTTPRequestHandler):
    protocol_version = "HTTP/1.1"
    wbufsize = -1  # Each response goes in one write.

    def do_POST(self):
        size = int(self.headers["content-length"])
        body = self.rfile.read(size)
        if len(body) < size:
            raise ConnectionError("the request was cut short")

        request = json.loads(body)
        if request.get("card", "").startswith("junk"):
            self.send_response(400)
            self.send_header("content-length", 0)
            self.end_headers()
            return

        answer = json.dumps(self.server.answer(self.path, request)).encode()
        if request.get("card", "").startswith("silent"):
            self.close_connection = True
            return

        self.send_response(200)
        self.send_header("content-type", "application/json")
        self.send_header("content-length", len(answer))
        self.end_headers()
        self.wfile.write(answer)

    def log_message(self, *_):
        pass


if __name__ == "__main__":
    service = PaymentService(int(sys.argv[1]) if len(sys.argv) > 1 else 0)
    print(service.url, flush=True)
    service.serve_forever()
