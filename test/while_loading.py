#!/usr/bin/env python3
# Uses the page in the moment before its saved dots have been read back. A page test can't, since
# each of its steps waits for storage first.
import json, sys
from chromium import HELPERS, run

# Pins a throw at this angle before the saved dots are back, and gives the ghost's aim once they are.
THROW_AND_PIN = """
    throwAt(%d);
    button('Throw').dispatchEvent(new KeyboardEvent('keydown', { key: 'e', bubbles: true }));
    for (let i = 0; i < 100; i++) await null;  // The page is drawn again, but no task runs.
    if (count() != '1 throw') throw 'the dots were read back too soon';
    button('Pin as ghost').click();
    await until(() => count() != '1 throw');
    await sleep(500);
    return texts('.pinned small')"""


def visit(browser, steps, query=""):
    """Loads the page, takes the steps as soon as it's drawn, and gives what they return."""
    script = browser.call("Page.addScriptToEvaluateOnNewDocument", source=f"""{HELPERS}
        drawn.then(async () => {{
          if (count() != '0 throws') throw 'the dots were read back too soon';
          {steps}
        }}).catch(String).then(result => sleep(1000).then(() => report(JSON.stringify(result))))""")
    browser.call("Page.navigate", url=browser.address + query)
    message = browser.read_until(lambda message: message.get("method") == "Runtime.bindingCalled")
    browser.call("Page.removeScriptToEvaluateOnNewDocument", **script)
    return json.loads(message["params"]["payload"])


def a_survey_fills_the_gaps_that_the_last_one_left(browser):
    survey = """
        button('Survey').click();
        await until(() => count() == '%s throws');
        return legend()"""
    first, both = visit(browser, survey % "2,000"), visit(browser, survey % "4,000")
    return sum(both) == 4000 and both != [2 * count for count in first], (first, both)


def a_throw_is_listed_as_the_latest(browser):
    throws = """
        for (const degrees of %s) throwAt(degrees);
        await sleep(0);
        button('Aim again').click();
        await until(() => texts('.throws li button').length == %d);
        return texts('.throws li small').map(parseFloat)"""
    visit(browser, throws % ([30, 31, 32], 3))
    listed = visit(browser, throws % ([33], 4))
    return listed == [33, 32, 31, 30], listed


def a_verdict_corrects_a_dot_that_is_read_back_after_it(browser):
    # This throw is given a wrong ending on its way to storage.
    visit(browser, """
        const put = IDBObjectStore.prototype.put;
        IDBObjectStore.prototype.put = function (file, ...rest) {
          return put.call(this, { ...file, body: file.body.replace('"blue"', '"red"') }, ...rest);
        };
        throwAt(34);
        return null""")
    found = visit(browser, """
        throwAt(34);
        for (const key of 'ea') {
          button('Throw').dispatchEvent(new KeyboardEvent('keydown', { key, bubbles: true }));
        }
        await until(() => texts('.throws li button').length > 1);
        await sleep(1000);
        return [...texts('.throws li').slice(0, 2), ...texts('[data-kind]')]""")
    notice = "A saved dot had an outdated ending, and has been corrected.×"  # × dismisses it.
    return found == 2 * ["Held steady 34.000° at 2.500 km/s"] + [notice], found


def a_pin_takes_the_place_of_one_that_is_read_back_after_it(browser):
    found = [visit(browser, THROW_AND_PIN % degrees) for degrees in (35, 36)]
    found.append(visit(browser, """
        await until(() => button('Unpin'));
        return texts('.pinned small')"""))
    return found == [[f"{degrees}.000° at 2.500 km/s"] for degrees in (35, 36, 36)], found


def a_link_adds_no_dot_where_one_is_read_back_after_it(browser):
    look = """
        await until(() => button('Unpin'));
        await sleep(500);
        return [count(), ...texts('.pinned small')]"""
    before, after = visit(browser, look), visit(browser, look, "?throw=twins_0_2500&ghost=30000_2500")
    return after == [before[0], "30.000° at 2.500 km/s"], (before, after)


def a_pin_takes_the_place_of_a_links_ghost_that_is_still_waiting(browser):
    found = visit(browser, THROW_AND_PIN % 28, "?throw=twins_0_2500&ghost=29000_2500")
    return found == ["28.000° at 2.500 km/s"], found


sys.exit(run([
    a_survey_fills_the_gaps_that_the_last_one_left,
    a_throw_is_listed_as_the_latest,
    a_verdict_corrects_a_dot_that_is_read_back_after_it,
    a_pin_takes_the_place_of_one_that_is_read_back_after_it,
    a_link_adds_no_dot_where_one_is_read_back_after_it,
    a_pin_takes_the_place_of_a_links_ghost_that_is_still_waiting,
]))
