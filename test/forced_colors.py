#!/usr/bin/env -S python3 -B
"""A high-contrast theme mustn't hide anything. This looks at the screen, and not at a canvas's own
pixels, since a theme changes what's behind them."""
from support.built_page import built_page

THEMES = ["dark", "light"]

# The red, green and blue of each pixel of a picture.
PIXELS = """async png => {
  const picture = await createImageBitmap(new Blob([Uint8Array.from(atob(png), it => it.charCodeAt())]));
  const pen = new OffscreenCanvas(picture.width, picture.height).getContext("2d");
  pen.drawImage(picture, 0, 0);
  return pen.getImageData(0, 0, picture.width, picture.height).data.filter((_, i) => i % 4 < 3).join();
}"""


def set_theme(page, theme):
    features = {"forced-colors": "active", "prefers-color-scheme": theme} if theme else {}
    page.call("Emulation.setEmulatedMedia", features=[{"name": k, "value": v} for k, v in features.items()])
    page.wait(0)
    assert page.run("matchMedia('(forced-colors: active)').matches") == bool(theme)


def box_of(page, element):
    return page.run(f"{element}.getBoundingClientRect().toJSON()")


def picture(page, x, y, width, height):
    clip = {"x": round(x), "y": round(y), "width": round(width), "height": round(height), "scale": 1}
    return page.call("Page.captureScreenshot", clip=clip)["data"]


def pixels(page, *box):
    levels = [int(level) for level in page.run(f"({PIXELS})('{picture(page, *box)}')").split(",")]
    return list(zip(levels[0::3], levels[1::3], levels[2::3]))


def luminance(pixel):
    return sum(share * (level / 255) ** 2.2 for share, level in zip([0.2126, 0.7152, 0.0722], pixel))


def expect_contrast(page, name, selector, x, y, width, height):
    """Expects this part of a canvas to have the contrast that WCAG asks of text."""
    for theme in THEMES:
        set_theme(page, theme)
        box = box_of(page, f"document.querySelector('{selector}')")
        seen = [luminance(it) for it in pixels(page, box["x"] + x, box["y"] + y, width, height)]
        contrast = (max(seen) + 0.05) / (min(seen) + 0.05)
        if contrast < 4.5:
            faults.append(f"In the {theme} theme, {name} has a contrast of {contrast:.1f}.")


def expect_same_pictures(page, screen, canvases):
    """Expects every canvas, with whatever is behind or over it, to look as it does with no theme."""
    assert page.run("document.querySelectorAll('canvas').length") == canvases
    for index in range(canvases):
        canvas = f"document.querySelectorAll('canvas')[{index}]"

        # The page shows at a rounded corner, and along an edge that falls within a pixel.
        inset = 2 + page.run(f"parseFloat(getComputedStyle({canvas}).borderRadius)")
        seen = {}
        for theme in [None] + THEMES:
            set_theme(page, theme)
            box = box_of(page, canvas)
            seen[theme] = picture(page, box["x"] + inset, box["y"] + 2, box["width"] - 2 * inset, box["height"] - 4)
            if seen[theme] != seen[None]:
                name = page.run(f"{canvas}.ariaLabel")
                faults.append(f'The {theme} theme changes "{name}" {screen}.')


def words_on_map(page):
    """Each word that's painted in the next frame, with a box inside its ink."""
    return page.run("""(async () => {
      const pen = document.querySelector(".map").getContext("2d"), words = {};
      pen.fillText = (text, x, y) => {
        const ink = pen.measureText(text), matrix = pen.getTransform();
        const corner = matrix.transformPoint({ x: x - ink.actualBoundingBoxLeft, y: y - 5 });
        (words[text] ??= []).push([corner.x, corner.y, ink.width * matrix.a, 10 * matrix.a]);
        CanvasRenderingContext2D.prototype.fillText.call(pen, text, x, y);
      };
      await letTimePass(0, 0);
      delete pen.fillText;
      return words;
    })()""")


faults = []
with built_page() as page:
    page.open(1280, 800)
    page.wait(2500)
    expect_same_pictures(page, "on the menu", 1)
    page.press(" ")
    expect_same_pictures(page, "between stations", 2)

    # At the landing a bead is in the hoop, and the next is 159 pixels on.
    page.wait(2400)
    expect_contrast(page, "the strip's hoop", ".beats", 54, 0, 12, 8)
    expect_contrast(page, "the next bead", ".beats", 204, 19, 30, 30)
    expect_same_pictures(page, "at a station", 2)
    page.press("Escape")
    page.click("dialog .primary")
    assert page.run("document.querySelector('.count').textContent") == "3"
    expect_same_pictures(page, "in a run-up", 2)

    page.resize(320, 200)
    page.wait(150_000)
    page.resize(1280, 800)
    page.wait(0)
    expect_same_pictures(page, "on the closing screen", 1)
    words = words_on_map(page)
    assert len(words["nobody"]) == 3
    for word in [
        "Custard Cross", "Wibbledon", "Oompah Circus", "Spoon Lane", "Seaside", "Airport", "Bandstand",
        "nobody", "Fridge", "41 still aboard",
    ]:
        for box in words[word]:
            expect_contrast(page, f'"{word}"', ".map", *box)

assert not faults, "\n" + "\n".join(faults)
