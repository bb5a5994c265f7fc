"""What the scripts in this folder share. They pass -B, so that importing it writes nothing here."""
import contextlib
import hashlib
import json
import os
import pathlib
import socket
import struct
import subprocess
import sys
import tempfile
import time

PROJECT = pathlib.Path(__file__).resolve().parent.parent
sys.path.insert(0, str(PROJECT))
import testnet

PROGRAM = os.environ["PROGRAM"]
PORT = int(os.environ["PORT"])

# The protocol is written from README.md's layout.
LOOKUP, LISTED, REGISTER, REGISTERED, TICKET, PAGE = range(1, 7)


def address(host):
    return f"{host}:{PORT}"


def node_command(host, flags):
    return [PROGRAM, f"--listen={address(host)}", *flags]


@contextlib.contextmanager
def running(host, flags):
    """Runs a node during the block, and gives its output. It has to exit with 0 on SIGTERM."""
    with tempfile.NamedTemporaryFile() as file, open(file.name, "rb") as output:
        command = node_command(host, flags)
        node = subprocess.Popen(
            command, stdin=subprocess.DEVNULL, stdout=file, stderr=subprocess.PIPE
        )
        try:
            assert b"listening" in node.stderr.readline()
            yield output
        finally:
            testnet.stop([node], testnet.PATIENCE)
    assert node.returncode == 0, f"{host} exited with {node.returncode}"


@contextlib.contextmanager
def running_all(hosts, flags):
    with contextlib.ExitStack() as nodes:
        for host in hosts:
            nodes.enter_context(running(host, flags))
        yield


def first_reports(host, flags, count):
    """Runs a node until it has printed a line for `count` roles and topics.

    Returns the first line for each.
    """
    reports = {}
    with running(host, flags) as output:
        deadline, unfinished = time.monotonic() + 60, b""
        while len(reports) < count:
            assert time.monotonic() < deadline, f"only {len(reports)} lines came"
            time.sleep(0.05)
            *whole, unfinished = (unfinished + output.read()).split(b"\n")
            for report in map(json.loads, whole):
                reports.setdefault((report.get("advertise"), report.get("search")), report)
    return list(reports.values())


def client_at(host, port=0):
    client = socket.socket(socket.AF_INET, socket.SOCK_DGRAM)
    client.bind((host, port))
    client.settimeout(30)
    return client


def ask(client, host, kind, topic, position=b""):
    """Returns the kind and body of the reply from the node at `host`."""
    serial = struct.pack(">Q", 7)
    request = b"TAR1" + bytes([kind]) + serial + hashlib.sha256(topic.encode()).digest() + position
    client.sendto(request.ljust(320, b"\0"), (host, PORT))
    reply = client.recv(2000)
    assert len(reply) <= 320 and reply[:4] == b"TAR1" and reply[5:13] == serial
    return reply[4], reply[13:]


def testnet_command(program, flags):
    return [sys.executable, testnet.__file__, program, f"--port={PORT}", *flags]


def program_with(steps):
    """Returns a program for testnet.py, which runs a shell command first on some of its nodes.

    `steps` has each command by its node's number, counting from 0.
    """
    arms = "".join(f"--listen={testnet.host_of(n)}:*) {step};;\n" for n, step in steps.items())
    wrapper = pathlib.Path("node.sh")
    wrapper.write_text(f'#!/bin/sh\ncase "$1" in\n{arms}esac\nexec "$PROGRAM" "$@"\n')
    wrapper.chmod(0o755)
    return "./node.sh"
