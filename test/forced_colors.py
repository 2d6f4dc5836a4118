#!/usr/bin/env python3
"""With forced colors, light or dark, the chosen tiles and the mover's score stand out."""
from chromium import open_tab
from games import MIDGAME, against

PRELUDE = """
  const isDark = () => matchMedia('(prefers-color-scheme: dark)').matches
  const tile = name => all('label').find(it => it.firstElementChild.ariaLabel == name)

  // The share of the pixels in and just round each element that are far from the page's own color.
  async function inked(picture, elements) {
    const bytes = Uint8Array.from(atob(picture), it => it.charCodeAt(0))
    const bitmap = await createImageBitmap(new Blob([bytes]))
    const pen = new OffscreenCanvas(bitmap.width, bitmap.height).getContext('2d')
    pen.drawImage(bitmap, 0, 0)
    const paper = isDark() ? 0 : 255
    return elements.map(it => it.getBoundingClientRect()).map(({ x, y, width, height }) => {
      const { data } = pen.getImageData(x - 5, y - 5, width + 10, height + 10)
      const greens = data.filter((_, at) => at % 4 == 1)
      return greens.filter(it => Math.abs(it - paper) > 128).length / greens.length
    })
  }
"""


def standing_out(tab, selector):
    """The matches that have far more ink than the plainest, by the first of their words."""
    tab.wait_for("document.getAnimations().length == 0", "the page didn't come to rest")
    picture = tab.call("Page.captureScreenshot")["data"]
    shares = tab.run(f"inked('{picture}', all('{selector}'))")
    names = tab.run(f"all('{selector}').map(it => it.querySelector('span, strong').textContent)")
    return [name for name, share in zip(names, shares) if share > min(shares) + 0.12]


def expect(tab, selector, names):
    found = standing_out(tab, selector)
    scheme = tab.run("isDark() ? 'dark' : 'light'")
    assert found == names, f"in {scheme} colors, {found} stand out, and not {names}"


def check_colors(scheme):
    with open_tab() as tab:
        tab.call("Emulation.setEmulatedMedia", features=[
            {"name": "forced-colors", "value": "active"},
            {"name": "prefers-color-scheme", "value": scheme},
            {"name": "prefers-reduced-motion", "value": "reduce"},
        ])
        tab.resize(1280, 800)
        tab.open_game(against(MIDGAME, "student"), PRELUDE)
        tab.stop_painting()
        expect(tab, ".score", ["Black · you"])

        tab.run("button('New game').click()")
        tab.wait_for("all('dialog[open]').length == 1", "New game didn't open")
        expect(tab, "label", ["One game", "Blossom", "Student", "Black"])
        tab.run("tile('Pond').click(); tile('Pond').control.focus()")
        tab.press("Tab")
        expect(tab, "label", ["One game", "Pond", "Student", "Black"])

        # Whichever tile is pressed, the marks are on just those that Begin would use.
        for name in tab.run("all('label input').map(it => it.ariaLabel).reverse()"):
            tab.run(f"tile('{name}').click()")
            chosen = tab.run("all(':checked:enabled').map(it => it.ariaLabel)")
            expect(tab, "label:has(:enabled)", chosen)

        # The mark follows the turn, and neither side has it after the end.
        tab.run("tile('A friend').click(); button('Begin').click()")
        tab.wait_for("all('dialog').length == 0", "New game didn't close")
        for side in ["Black", "Clear", "Black"]:
            expect(tab, ".score", [side])
            tab.run("all('[id^=dish-]:not([aria-disabled=true])')[0].click()")
        while tab.run("all('[id^=dish-]:not([aria-disabled=true])').map(it => it.click()).length"):
            pass
        expect(tab, ".score", [])


check_colors("light")
check_colors("dark")
