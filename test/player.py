"""Steps and measurements that the scripts share."""

GREAT_SNARL = "/?train=10-7-12-6-2-5-4-9-3-11-8-1"

BRAID_WORDS = """[...document.querySelectorAll('.braid text')].map(word => ({
  text: word.textContent,
  size: parseFloat(getComputedStyle(word).fontSize) * word.getScreenCTM().a,
  box: word.getBoundingClientRect().toJSON(),
}))"""

# Each frame comes at once and counts for 250 ms, and Space is held for three frames in seven.
PLAY_AT_ONCE = """{
  let frame = 0
  window.realFrames = { requestAnimationFrame, cancelAnimationFrame }
  window.cancelAnimationFrame = clearTimeout
  window.requestAnimationFrame = callback => setTimeout(() => {
    frame += 1
    dispatchEvent(new KeyboardEvent(frame % 7 < 3 ? 'keydown' : 'keyup', { key: ' ' }))
    callback(performance.timeOrigin + 250 * frame)
  })
  dispatchEvent(new KeyboardEvent('keydown', { key: ' ' }))
}"""


def play_to_verdict(tab):
    tab.evaluate(PLAY_AT_ONCE)
    tab.wait_until("document.querySelector('.braid')")
    tab.evaluate("void Object.assign(window, realFrames)")


def resize(tab, width, height, is_phone=True):
    """A window that isn't a phone's gives up some of its width to a scroll bar."""
    tab.call("Emulation.setDeviceMetricsOverride", width=width, height=height, deviceScaleFactor=2, mobile=is_phone)

    # A phone's innerWidth grows if the page is too wide for it, but a media query's doesn't.
    tab.wait_until(f"matchMedia('(width: {width}px) and (height: {height}px)').matches")
    settle(tab)


def reduce_motion(tab):
    tab.call("Emulation.setEmulatedMedia", features=[{"name": "prefers-reduced-motion", "value": "reduce"}])


def settle(tab):
    tab.evaluate("new Promise(done => requestAnimationFrame(() => requestAnimationFrame(done)))")


def switch_says(tab):
    settle(tab)
    return tab.evaluate("document.querySelector('#switch strong').textContent")


def button(name):
    """The code for the button whose label begins with this."""
    return f"[...document.querySelectorAll('button')].find(it => (it.ariaLabel ?? it.textContent).startsWith({name!r}))"


def activate(tab, name):
    """Presses a button as a screen reader would, with no pointer."""
    tab.wait_until(button(name))
    tab.evaluate(f"{button(name)}.click()")
    settle(tab)


def work(tab, hand, is_down, point=None, **options):
    """Puts a hand down or lifts it. A hand is "mouse" or "finger", at a point, or else a key's name.

    The options go to Chromium with the event, and can give its `timestamp` or the mouse's `button`.
    """
    if hand == "mouse":
        kind = "mousePressed" if is_down else "mouseReleased"
        tab.call("Input.dispatchMouseEvent", type=kind, clickCount=1, **point, **{"button": "left", **options})
    elif hand == "finger":
        kind, points = ("touchStart", [point]) if is_down else ("touchEnd", [])
        tab.call("Input.dispatchTouchEvent", type=kind, touchPoints=points, **options)
    else:
        kind = "keyDown" if is_down else "keyUp"
        tab.call("Input.dispatchKeyEvent", type=kind, key=hand, code="Space" if hand == " " else "", **options)


def press(tab, hand, point=None, **options):
    """A click, a tap or a keystroke."""
    for is_down in [True, False]:
        work(tab, hand, is_down, point, **options)


def wait_until_started(tab):
    tab.wait_until("document.querySelector('.run-buttons :enabled')")


def braid_words(tab):
    """Each word of the braid, with its box and the size of its type as it shows on the screen."""
    return tab.evaluate(BRAID_WORDS)


def smallest_braid_type(tab):
    return min(word["size"] for word in braid_words(tab))


def choose_eight_cars_and_par_four(tab):
    activate(tab, "Trains")
    tab.evaluate(
        """{ const par = document.querySelector('select')
        par.value = 4
        for (const name of ['input', 'change']) par.dispatchEvent(new Event(name, { bubbles: true })) }"""
    )
