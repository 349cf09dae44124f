#!/usr/bin/env python3
# The picture shows behind the text in a large window, and not in a short one. A page test can only
# read the canvas's own colors, so this paints the canvas magenta, and looks at a screenshot.
import functools, http.server, os, pathlib, shutil, struct
import subprocess, sys, tempfile, threading, zlib

# It shows the page at a size, and blacks out the part of the window that's meant for the picture.
FRAME = """<body style="margin: 0; background: black">
<iframe id="page" src="/" style="border: 0; width: %(width)dpx; height: %(height)dpx"></iframe>
<script>
page.onload = () => setTimeout(() => {
  const find = selector => page.contentDocument.querySelector(selector);
  find("canvas").style.background = "magenta";
  find(".scroller").style.background = "black";
  find(".scroller").scrollBy(0, %(scroll)d);
}, 500);
</script>"""


class QuietHandler(http.server.SimpleHTTPRequestHandler):
    def log_message(self, *_):
        pass


def rows_of(png):
    """The rows of a PNG file, each as a list of its pixels' channels."""
    width, height, _, color_type = struct.unpack(">IIBB", png[16:26])
    channels, packed, at = {2: 3, 6: 4}[color_type], b"", 8
    while at < len(png):
        size, kind = struct.unpack(">I4s", png[at : at + 8])
        if kind == b"IDAT":
            packed += png[at + 8 : at + 8 + size]
        at += size + 12

    data, stride = zlib.decompress(packed), width * channels
    above = bytearray(stride)
    for start in range(0, height * (stride + 1), stride + 1):
        method, row = data[start], bytearray(data[start + 1 : start + 1 + stride])
        for i in range(stride):
            left, corner = (row[i - channels], above[i - channels]) if i >= channels else (0, 0)
            near = (left, above[i], corner)
            if method == 4:
                guess = min(near, key=lambda value: abs(left + above[i] - corner - value))
            else:
                guess = (0, left, above[i], (left + above[i]) // 2)[method]
            row[i] = (row[i] + guess) % 256
        yield [row[i : i + 3] for i in range(0, stride, channels)]
        above = row


def rows_with_picture(site, port, width, height, scroll=0):
    (site / "frame.html").write_text(FRAME % {"width": width, "height": height, "scroll": scroll})
    with tempfile.TemporaryDirectory() as scratch:
        subprocess.run(
            ["chromium", "--headless", "--no-sandbox", "--disable-gpu", "--virtual-time-budget=1000",
             f"--user-data-dir={scratch}", f"--screenshot={scratch}/shot.png",
             f"--window-size={width + 50},{height + 200}", f"http://127.0.0.1:{port}/frame.html"],
            check=True, capture_output=True, timeout=120,
        )
        rows = rows_of(pathlib.Path(scratch, "shot.png").read_bytes())
    return [y for y, row in enumerate(rows) if any(min(r, b) > g + 60 for r, g, b in row)]


if not shutil.which("chromium"):
    pathlib.Path(os.environ["SKIP_FILE"]).write_text("There's no chromium on the PATH.")
    sys.exit()

with tempfile.TemporaryDirectory() as folder:
    site = pathlib.Path(shutil.copytree(os.environ["SITE"], folder, dirs_exist_ok=True))
    handler = functools.partial(QuietHandler, directory=folder)
    server = http.server.ThreadingHTTPServer(("127.0.0.1", 0), handler)
    threading.Thread(target=server.serve_forever, daemon=True).start()
    look = functools.partial(rows_with_picture, site, server.server_port)

    assert set(range(10, 70)) <= set(look(1280, 800)), "the heading and the gauges hide the sky"
    assert look(844, 390) == [], "the picture shows through the text, with the ship in view"
    assert look(844, 390, scroll=-500) == [], "the picture shows through the text, at the piles"
