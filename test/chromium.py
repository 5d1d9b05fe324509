# What the scripts share: the built site, open in a real Chromium.
import functools, http.server, json, os, shutil, subprocess, sys, tempfile, threading

HELPERS = """
const texts = selector => [...document.querySelectorAll(selector)].map(it => it.textContent);
const button = name => [...document.querySelectorAll('button')].find(it => it.textContent == name);
const sleep = ms => new Promise(done => setTimeout(done, ms));
const until = async holds => { while (!holds()) await sleep(20) };
const count = () => texts('#throw-count')[0];
const legend = () => texts('.legend .muted').map(text => Number(text.replace(',', '')));
const throwAt = degrees => {
  const field = document.querySelector('.dial input');
  field.value = degrees;
  field.dispatchEvent(new Event('input', { bubbles: true }));
  button('Throw').click();
};
const drawn = new Promise(done => {
  new MutationObserver(() => button('Throw') && done())
    .observe(document, { childList: true, subtree: true });
});
"""


class Browser:
    """Chromium, which takes commands on file 3 and answers on file 4."""

    def __init__(self, program, profile, address):
        self.address = address
        self.process = subprocess.Popen(
            ["sh", "-c", 'exec "$@" 3<&0 4>&1 >/dev/null 2>&1', "sh", program, "--headless",
             "--no-sandbox", "--remote-debugging-pipe", f"--user-data-dir={profile}"],
            stdin=subprocess.PIPE, stdout=subprocess.PIPE)
        self.session = {}
        target = self.call("Target.createTarget", url="about:blank")
        self.session = self.call("Target.attachToTarget", **target, flatten=True)
        self.call("Page.enable")
        self.call("Runtime.enable")
        self.call("Runtime.addBinding", name="report")

    def read_until(self, is_wanted):
        while True:
            text = b"".join(iter(lambda: self.process.stdout.read(1) or sys.exit("Chromium ended"), b"\0"))
            if is_wanted(message := json.loads(text)):
                return message

    def call(self, method, **params):
        command = {"id": 1, "method": method, "params": params, **self.session}
        self.process.stdin.write(json.dumps(command).encode() + b"\0")
        self.process.stdin.flush()
        return self.read_until(lambda message: "id" in message)["result"]


def run(tests):
    """Gives each test the same browser, and returns how many failed."""
    program = os.environ.get("CHROME_PATH") or shutil.which("chromium")
    if not program:
        with open(os.environ["SKIP_FILE"], "w") as file:
            file.write("It needs Chromium.")
        return 0

    handler = http.server.SimpleHTTPRequestHandler
    handler.log_message = lambda *_: None
    server = http.server.ThreadingHTTPServer(
        ("127.0.0.1", 0), functools.partial(handler, directory=os.environ["SITE"]))
    threading.Thread(target=server.serve_forever, daemon=True).start()

    failures = 0
    with tempfile.TemporaryDirectory(ignore_cleanup_errors=True) as profile:
        browser = Browser(program, profile, f"http://127.0.0.1:{server.server_port}/")
        time_limit = threading.Timer(120, browser.process.kill)
        time_limit.start()
        try:
            for test in tests:
                passed, found = test(browser)
                if not passed:
                    print(f"failed: {test.__name__}, which found {found}")
                    failures += 1
        finally:
            time_limit.cancel()
            browser.process.terminate()
            browser.process.wait()
    return failures
