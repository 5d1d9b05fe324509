#!/usr/bin/env python3
# Uses the page in the moment before its saved dots have been read back. A page test can't, since
# each of its steps waits for storage first.
import functools, http.server, json, os, shutil, subprocess, sys, tempfile, threading

HELPERS = """
const texts = selector => [...document.querySelectorAll(selector)].map(it => it.textContent);
const button = name => [...document.querySelectorAll('button')].find(it => it.textContent == name);
const sleep = ms => new Promise(done => setTimeout(done, ms));
const until = async holds => { while (!holds()) await sleep(20) };
const count = () => texts('#throw-count')[0];
const legend = () => texts('.legend .muted').map(text => Number(text.replace(',', '')));
const throwAt = degrees => {
  const field = document.querySelector('.dial input');
  field.value = degrees;
  field.dispatchEvent(new Event('input', { bubbles: true }));
  button('Throw').click();
};
const drawn = new Promise(done => {
  new MutationObserver(() => button('Throw') && done())
    .observe(document, { childList: true, subtree: true });
});
"""


class Browser:
    """Chromium, which takes commands on file 3 and answers on file 4."""

    def __init__(self, program, profile, address):
        self.address = address
        self.process = subprocess.Popen(
            ["sh", "-c", 'exec "$@" 3<&0 4>&1 >/dev/null 2>&1', "sh", program, "--headless",
             "--no-sandbox", "--remote-debugging-pipe", f"--user-data-dir={profile}"],
            stdin=subprocess.PIPE, stdout=subprocess.PIPE)
        self.session = {}
        target = self.call("Target.createTarget", url="about:blank")
        self.session = self.call("Target.attachToTarget", **target, flatten=True)
        self.call("Page.enable")
        self.call("Runtime.enable")
        self.call("Runtime.addBinding", name="report")

    def read_until(self, is_wanted):
        while True:
            text = b"".join(iter(lambda: self.process.stdout.read(1) or sys.exit("Chromium ended"), b"\0"))
            if is_wanted(message := json.loads(text)):
                return message

    def call(self, method, **params):
        command = {"id": 1, "method": method, "params": params, **self.session}
        self.process.stdin.write(json.dumps(command).encode() + b"\0")
        self.process.stdin.flush()
        return self.read_until(lambda message: "id" in message)["result"]

    def visit(self, steps, query=""):
        """Loads the page, takes the steps as soon as it's drawn, and gives what they return."""
        script = self.call("Page.addScriptToEvaluateOnNewDocument", source=f"""{HELPERS}
            drawn.then(async () => {{
              if (count() != '0 throws') throw 'the dots were read back too soon';
              {steps}
            }}).catch(String).then(result => sleep(1000).then(() => report(JSON.stringify(result))))""")
        self.call("Page.navigate", url=self.address + query)
        message = self.read_until(lambda message: message.get("method") == "Runtime.bindingCalled")
        self.call("Page.removeScriptToEvaluateOnNewDocument", **script)
        return json.loads(message["params"]["payload"])


def a_survey_fills_the_gaps_that_the_last_one_left(browser):
    survey = """
        button('Survey').click();
        await until(() => count() == '%s throws');
        return legend()"""
    first, both = browser.visit(survey % "2,000"), browser.visit(survey % "4,000")
    return sum(both) == 4000 and both != [2 * count for count in first], (first, both)


def a_throw_is_listed_as_the_latest(browser):
    throws = """
        for (const degrees of %s) throwAt(degrees);
        await sleep(0);
        button('Aim again').click();
        await until(() => texts('.throws li button').length == %d);
        return texts('.throws li small').map(parseFloat)"""
    browser.visit(throws % ([30, 31, 32], 3))
    listed = browser.visit(throws % ([33], 4))
    return listed == [33, 32, 31, 30], listed


def a_verdict_corrects_a_dot_that_is_read_back_after_it(browser):
    # This throw is given a wrong ending on its way to storage.
    browser.visit("""
        const put = IDBObjectStore.prototype.put;
        IDBObjectStore.prototype.put = function (file, ...rest) {
          return put.call(this, { ...file, body: file.body.replace('"blue"', '"red"') }, ...rest);
        };
        throwAt(34);
        return null""")
    found = browser.visit("""
        throwAt(34);
        for (const key of 'ea') {
          button('Throw').dispatchEvent(new KeyboardEvent('keydown', { key, bubbles: true }));
        }
        await until(() => texts('.throws li button').length > 1);
        await sleep(1000);
        return [...texts('.throws li').slice(0, 2), ...texts('[data-kind]')]""")
    notice = "A saved dot had an outdated ending, and has been corrected.×"  # × dismisses it.
    return found == 2 * ["Held steady 34.000° at 2.500 km/s"] + [notice], found


def a_pin_takes_the_place_of_one_that_is_read_back_after_it(browser):
    pin = """
        throwAt(%d);
        button('Throw').dispatchEvent(new KeyboardEvent('keydown', { key: 'e', bubbles: true }));
        for (let i = 0; i < 100; i++) await null;  // The page is drawn again, but no task runs.
        if (count() != '1 throw') throw 'the dots were read back too soon';
        button('Pin as ghost').click();
        await until(() => count() != '1 throw');
        await sleep(500);
        return texts('.pinned small')"""
    found = [browser.visit(pin % 35), browser.visit(pin % 36), browser.visit("""
        await until(() => button('Unpin'));
        return texts('.pinned small')""")]
    return found == [[f"{degrees}.000° at 2.500 km/s"] for degrees in (35, 36, 36)], found


def a_link_adds_no_dot_where_one_is_read_back_after_it(browser):
    look = """
        await until(() => button('Unpin'));
        await sleep(500);
        return [count(), ...texts('.pinned small')]"""
    before, after = browser.visit(look), browser.visit(look, "?throw=twins_0_2500&ghost=30000_2500")
    return after == [before[0], "30.000° at 2.500 km/s"], (before, after)


def a_pin_takes_the_place_of_a_links_ghost_that_is_still_waiting(browser):
    found = browser.visit("""
        throwAt(28);
        button('Throw').dispatchEvent(new KeyboardEvent('keydown', { key: 'e', bubbles: true }));
        for (let i = 0; i < 100; i++) await null;
        if (count() != '1 throw') throw 'the dots were read back too soon';
        button('Pin as ghost').click();
        await until(() => count() != '1 throw');
        await sleep(500);
        return texts('.pinned small')""", "?throw=twins_0_2500&ghost=29000_2500")
    return found == ["28.000° at 2.500 km/s"], found


def main():
    program = os.environ.get("CHROME_PATH") or shutil.which("chromium")
    if not program:
        with open(os.environ["SKIP_FILE"], "w") as file:
            file.write("It needs Chromium.")
        return 0

    handler = http.server.SimpleHTTPRequestHandler
    handler.log_message = lambda *_: None
    server = http.server.ThreadingHTTPServer(
        ("127.0.0.1", 0), functools.partial(handler, directory=os.environ["SITE"]))
    threading.Thread(target=server.serve_forever, daemon=True).start()

    failures = 0
    with tempfile.TemporaryDirectory(ignore_cleanup_errors=True) as profile:
        browser = Browser(program, profile, f"http://127.0.0.1:{server.server_port}/")
        time_limit = threading.Timer(120, browser.process.kill)
        time_limit.start()
        try:
            for test in [a_survey_fills_the_gaps_that_the_last_one_left, a_throw_is_listed_as_the_latest,
                         a_verdict_corrects_a_dot_that_is_read_back_after_it,
                         a_pin_takes_the_place_of_one_that_is_read_back_after_it,
                         a_link_adds_no_dot_where_one_is_read_back_after_it,
                         a_pin_takes_the_place_of_a_links_ghost_that_is_still_waiting]:
                passed, found = test(browser)
                if not passed:
                    print(f"failed: {test.__name__}, which found {found}")
                    failures += 1
        finally:
            time_limit.cancel()
            browser.process.terminate()
            browser.process.wait()
    return failures


sys.exit(main())
