"""Drives the built page in Chromium, through the pipes of its DevTools protocol."""
import json
import os
import subprocess
import time
from contextlib import contextmanager
from pathlib import Path


@contextmanager
def open_tab(client):
    """Yields a tab that's signed in as the client is."""
    chromium = os.environ.get("CHROME") or os.environ.get("CHROME_PATH") or Path(__file__).with_name("chromium.sh")
    flags = ["--headless", "--no-sandbox", "--no-proxy-server", "--remote-debugging-pipe", "--user-data-dir=profile"]
    command = ["sh", "-c", 'exec "$@" 3<&0 4>&1 >chromium.log 2>&1', "sh", chromium, *flags]
    with subprocess.Popen(command, stdin=subprocess.PIPE, stdout=subprocess.PIPE) as process:
        yield Tab(process, client)  # Chromium ends when its pipes are closed.


def wait(condition):
    deadline = time.monotonic() + 60
    while not condition():
        assert time.monotonic() < deadline, "the page never got there"
        time.sleep(0.02)


class Tab:
    def __init__(self, process, client):
        self.process, self.unread, self.session = process, b"", {}
        self.network_log = ""  # Each request's address, headers and body.
        target = self.send("Target.createTarget", url="about:blank")
        self.session = self.send("Target.attachToTarget", flatten=True, **target)
        self.send("Network.enable")
        for cookie in client.cookies:
            self.send("Network.setCookie", name=cookie.name, value=cookie.value, url=os.environ["URL"])

    def send(self, method, **params):
        self.process.stdin.write(json.dumps({"id": 1, "method": method, "params": params} | self.session).encode() + b"\0")
        self.process.stdin.flush()
        while "id" not in (message := self.receive()):
            self.network_log += json.dumps(message)
        assert "result" in message, message
        return message["result"]

    def receive(self):
        while b"\0" not in self.unread:
            chunk = self.process.stdout.read1()
            assert chunk, Path("chromium.log").read_text()
            self.unread += chunk
        message, self.unread = self.unread.split(b"\0", 1)
        return json.loads(message)

    def run(self, script):
        reply = self.send("Runtime.evaluate", expression=script, awaitPromise=True, returnByValue=True)
        assert "exceptionDetails" not in reply, reply
        return reply["result"].get("value")

    def wait_until(self, script):
        wait(lambda: self.run(script))

    def wait_for(self, text):
        self.wait_until(f"document.body?.innerText.includes({json.dumps(text)})")

    def visit(self, path):
        """Waits until the page's script follows changes, since a press before it has started may be dropped."""
        start = len(self.network_log)
        self.send("Page.navigate", url=os.environ["URL"] + path)
        wait(lambda: self.run("document.readyState") == "complete" and "/_calls/live" in self.network_log[start:])

    def click(self, label):
        self.run(f"[...document.querySelectorAll('button')].find(it => it.innerText == {json.dumps(label)}).click()")

    def type(self, selector, text):
        self.run(f"document.querySelector({json.dumps(selector)}).focus()")
        self.send("Input.insertText", text=text)

    def choose_file(self, path):
        field = self.send("Runtime.evaluate", expression="document.querySelector('input[type=file]')")["result"]
        self.send("DOM.setFileInputFiles", files=[os.path.abspath(path)], objectId=field["objectId"])

    def stored(self):
        """Everything in the site's storage, as text."""
        return self.run("""(async () => {
            const result = request => new Promise(done => request.onsuccess = () => done(request.result))
            const all = [{...localStorage}, {...sessionStorage}, document.cookie, history.state]
            for (const {name} of await indexedDB.databases()) {
                const database = await result(indexedDB.open(name))
                for (const store of database.objectStoreNames)
                    all.push(await result(database.transaction(store).objectStore(store).getAll()))
                database.close()
            }
            const files = []
            const text = JSON.stringify(all, (_, it) => it instanceof Blob ? files.push(it.text()) : it)
            return text + await Promise.all(files)
        })()""")
