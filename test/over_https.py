#!/usr/bin/env python3
# Runs the built program, $PROGRAM, against an https server that gives no lengths, and ends each
# reply by closing the connection, as Python's http.server does by default.
import http.server
import json
import os
import pathlib
import shutil
import ssl
import subprocess
import sys
import threading

demo = pathlib.Path(__file__).resolve().parent.parent / "demo"
sys.dont_write_bytecode = True
sys.path.insert(0, str(demo))
from server import GAMES, Handler

if not shutil.which("openssl"):
    pathlib.Path(os.environ["SKIP_FILE"]).write_text("it needs openssl, to make a certificate")
    sys.exit()


def make_certificate(name, options):
    command = f"openssl req -x509 -newkey rsa:2048 -nodes -subj /CN={name} -keyout {name}.key -out {name}.pem"
    subprocess.run(f"{command} {options}".split(), check=True, capture_output=True)


class Closing(Handler):
    protocol_version = "HTTP/1.0"

    def do_GET(self):
        status, value = self.answer(self.rfile.read(int(self.headers.get("Content-Length", 0))))
        reply = json.dumps(value).encode()
        self.send_response(status)
        self.end_headers()
        self.wfile.write(reply[:-1] if self.path.partition("?")[0] == self.server.cut_path else reply)

    do_POST = do_GET


make_certificate("authority", "")
make_certificate(
    "server",
    "-CA authority.pem -CAkey authority.key -addext subjectAltName=IP:127.0.0.1 -addext basicConstraints=CA:FALSE",
)
context = ssl.SSLContext(ssl.PROTOCOL_TLS_SERVER)
context.load_cert_chain("server.pem", "server.key")
server = http.server.HTTPServer(("127.0.0.1", int(os.environ["PORT"])), Closing)
server.socket = context.wrap_socket(server.socket, server_side=True)
server.games = {"101": GAMES[0]}
threading.Thread(target=server.serve_forever, daemon=True).start()


def run(cut_path):
    server.cut_path = cut_path
    settings = {
        **os.environ,
        "CHESS_SERVER_URL": f"https://127.0.0.1:{server.server_port}",
        "CHESS_SERVER_TOKEN": "demo",
        "SSL_CERT_FILE": os.path.abspath("authority.pem"),
    }
    command = [os.environ["PROGRAM"], demo / "periods.csv"]
    return subprocess.run(command, env=settings, capture_output=True, text=True, timeout=60)


# A page or a record that was cut off is refused.
for path in ["/games", "/games/101"]:
    cut = run(cut_path=path)
    assert cut.returncode == 1 and cut.stdout == "" and not GAMES[0]["corrections"], cut

# Whole ones are read, and no call is complained of.
whole = run(cut_path=None)
assert whole.returncode == 0 and whole.stdout.startswith("Game 101, ann v bo: reopened"), whole
assert whole.stderr == "restitute: the server listed no game of dee's, so check the name\n", whole
