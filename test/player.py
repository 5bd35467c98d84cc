"""Steps that the scripts share."""

# Each frame comes at once and counts for 250 ms, and Space is held for three frames in seven.
PLAY_AT_ONCE = """{
  let frame = 0
  window.realFrames = { requestAnimationFrame, cancelAnimationFrame }
  window.cancelAnimationFrame = clearTimeout
  window.requestAnimationFrame = callback => setTimeout(() => {
    frame += 1
    dispatchEvent(new KeyboardEvent(frame % 7 < 3 ? 'keydown' : 'keyup', { key: ' ' }))
    callback(performance.timeOrigin + 250 * frame)
  })
  dispatchEvent(new KeyboardEvent('keydown', { key: ' ' }))
}"""


def play_to_verdict(tab):
    tab.evaluate(PLAY_AT_ONCE)
    tab.wait_until("document.querySelector('.braid')")
    tab.evaluate("void Object.assign(window, realFrames)")


def resize(tab, width, height, is_phone=True):
    """A window that isn't a phone's gives up some of its width to a scroll bar."""
    tab.call("Emulation.setDeviceMetricsOverride", width=width, height=height, deviceScaleFactor=2, mobile=is_phone)

    # A phone's innerWidth grows if the page is too wide for it, but a media query's doesn't.
    tab.wait_until(f"matchMedia('(width: {width}px) and (height: {height}px)').matches")
    settle(tab)


def settle(tab):
    tab.evaluate("new Promise(done => requestAnimationFrame(() => requestAnimationFrame(done)))")


def switch_says(tab):
    settle(tab)
    return tab.evaluate("document.querySelector('#switch strong').textContent")


def button(name):
    """The code for the button whose label begins with this."""
    return f"[...document.querySelectorAll('button')].find(it => (it.ariaLabel ?? it.textContent).startsWith({name!r}))"


def activate(tab, name):
    """Presses a button as a screen reader would, with no pointer."""
    tab.wait_until(button(name))
    tab.evaluate(f"{button(name)}.click()")
    settle(tab)


def press(tab, key):
    for kind in ["keyDown", "keyUp"]:
        tab.call("Input.dispatchKeyEvent", type=kind, key=key)


def click(tab, hand, point, **options):
    if hand == "mouse":
        for kind in ["mousePressed", "mouseReleased"]:
            tab.call("Input.dispatchMouseEvent", type=kind, button="left", clickCount=1, **point, **options)
    else:
        tab.call("Input.dispatchTouchEvent", type="touchStart", touchPoints=[point], **options)
        tab.call("Input.dispatchTouchEvent", type="touchEnd", touchPoints=[], **options)


def choose_eight_cars_and_par_four(tab):
    activate(tab, "Trains")
    tab.evaluate(
        """{ const par = document.querySelector('select')
        par.value = 4
        for (const name of ['input', 'change']) par.dispatchEvent(new Event(name, { bubbles: true })) }"""
    )
