#!/usr/bin/env python3
# Shares a link in a browser that refuses to copy. A page test can't, since its browser always agrees.
import sys
from chromium import HELPERS, run

SHARE = """
    const share = async () => {
      button('Share this aim').click();
      await until(() => document.querySelector('.toast[data-kind=warning]'));
      await Promise.allSettled(document.getAnimations().map(it => it.finished));
    };
    const isInside = (part, whole) => part.left >= whole.left && part.right <= whole.right
      && part.top >= whole.top && part.bottom <= whole.bottom;
    const look = (width, height) => {
      const notice = document.querySelector('.toast[data-kind=warning]');
      const [box, cross] = [notice, notice.querySelector('button')].map(it => it.getBoundingClientRect());
      const words = document.createRange();
      words.selectNodeContents(notice.querySelector('span'));
      return {
        text: words.toString(),
        fits: isInside(box, new DOMRect(0, 0, width, height)) && isInside(cross, box)
          && [...words.getClientRects()].every(line => isInside(line, box) && line.right <= cross.left),
        cross: { x: cross.x + cross.width / 2, y: cross.y + cross.height / 2 },
      };
    };"""


def evaluate(browser, steps):
    reply = browser.call("Runtime.evaluate", awaitPromise=True, returnByValue=True,
                         expression=f"(async () => {{ {HELPERS} {SHARE} {steps} }})()")
    assert "exceptionDetails" not in reply, reply
    return reply["result"].get("value")


def open_page(browser, query):
    browser.call("Browser.setPermission", permission={"name": "clipboard-write"}, setting="denied")
    browser.call("Emulation.setTouchEmulationEnabled", enabled=True)
    browser.call("Page.navigate", url=browser.address + query)
    browser.read_until(lambda message: message.get("method") == "Page.loadEventFired")
    evaluate(browser, "await until(() => button('Throw'))")


def shows_and_closes(browser, width, height, ending):
    """Whether sharing shows the whole link, in a notice that one tap closes."""
    browser.call("Emulation.setDeviceMetricsOverride", width=width, height=height,
                 deviceScaleFactor=1, mobile=True)
    found = evaluate(browser, f"await share(); return look({width}, {height})")
    if not (found["fits"] and found["text"].endswith(ending)):
        return False

    browser.call("Input.dispatchTouchEvent", type="touchStart", touchPoints=[found["cross"]])
    browser.call("Input.dispatchTouchEvent", type="touchEnd", touchPoints=[])
    return evaluate(browser, """
        const closed = until(() => !document.querySelector('.toast[data-kind=warning]'));
        return Promise.race([closed.then(() => true), sleep(3000)])""")


def a_link_with_a_ghost_fits_a_phone(browser):
    open_page(browser, "?throw=twins_18500_2400")
    evaluate(browser, """
        for (const name of ['Throw', 'Aim up']) {
          button(name).click();
          await sleep(100);
          document.querySelector('[aria-label="Skip to the end"]').click();
          await sleep(100);
        }""")
    for size in [(320, 740), (390, 844), (844, 390)]:
        if not shows_and_closes(browser, *size, "?throw=twins_18501_2400&ghost=18500_2400"):
            return False, size
    return True, None


def any_link_fits_any_width(browser):
    # These are the shortest and the longest throws. The site may also be in a folder with a long name.
    for query in ["?throw=oval_0_1000", "?throw=uneven_-35999_18999&ghost=-36000_19000"]:
        open_page(browser, query)
        evaluate(browser, "await until(() => !location.search.includes('ghost'))")
        for folder in ["/", "/" + "stars" * 16 + "/"]:
            evaluate(browser, f"history.replaceState(history.state, '', '{folder}')")
            for size in [(320, 640), (360, 640), (430, 932), (568, 320), (820, 1100), (1280, 800)]:
                if not shows_and_closes(browser, *size, folder + query):
                    return False, (size, folder + query)
    return True, None


sys.exit(run([a_link_with_a_ghost_fits_a_phone, any_link_fits_any_width]))
