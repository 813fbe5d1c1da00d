#!/usr/bin/env python3
# Runs the built program, $PROGRAM, and reads its PNG files back with zlib.
import os
import random
import shutil
import struct
import subprocess
import zlib
from pathlib import Path

examples = Path(__file__).resolve().parent.parent / "examples"


def banner(*arguments):
    return subprocess.check_output([os.environ["PROGRAM"], *map(str, arguments)], text=True)


def png_rows(path):
    file = Path(path).read_bytes()
    assert file[:8] == b"\x89PNG\r\n\x1a\n"
    chunks, at = {}, 8
    while at < len(file):
        end = at + 8 + int.from_bytes(file[at : at + 4], "big")
        assert zlib.crc32(file[at + 4 : end]) == int.from_bytes(file[end : end + 4], "big")
        chunks.setdefault(file[at + 4 : at + 8], []).append(file[at + 8 : end])
        at = end + 4

    width, height = struct.unpack(">II", chunks[b"IHDR"][0][:8])
    data, stride = zlib.decompress(b"".join(chunks[b"IDAT"])), 1 + 3 * width
    assert len(data) == stride * height and not any(data[::stride])
    return [data[start + 1 : start + stride] for start in range(0, len(data), stride)]


def black_rows(path):
    return sum(not any(row) for row in png_rows(path))


def the_example_has_bands_only_if_it_is_not_sliced():
    club = [examples / "club.wiring", examples / "club.ppm"]
    assert "242.67 Hz" in banner(*club, "--out", "sliced")
    assert b"".join(png_rows("sliced/eye-0002.png")) == club[1].read_bytes()[-128 * 32 * 3 :]
    assert black_rows("sliced/camera-0001.png") == black_rows("sliced/camera-0002.png") == 0

    banner(*club, "--out", "whole", "--slices", 1)
    assert png_rows("whole/eye-0002.png") == png_rows("sliced/eye-0002.png")
    assert black_rows("whole/camera-0002.png") > 0


def the_readmes_figures_hold():
    report = banner(examples / "club.wiring", "--refresh", 650)
    assert "28,784 ticks a frame\n" in report and "1,023 ticks a frame at" in report
    banner(examples / "club.wiring", examples / "club.ppm", "--out", "zoomed", "--zoom", 7)
    assert {view.stat().st_size // 1000 for view in Path("zoomed").iterdir()} == {606}


def the_large_example_needs_several_chains():
    assert "depth     2 bits" in banner(examples / "terrace.wiring")
    report = banner(examples / "terrace.wiring", "--chains", 12, "--find", "300,40")
    assert "depth     12 bits" in report and "at least 90%" in report
    assert "300,40 is on panel g1, group 7, lower half, word 84 of 128\n\nchain d2 d1 " in report


def the_example_has_no_black_bands_on_cheap_panels():
    Path("cheap.wiring").write_text((examples / "club.wiring").read_text() + "shortest 3\n")
    report = banner("cheap.wiring", examples / "club.ppm", "--out", "cheap")
    assert "11 bits" in report and "324.29 Hz" in report and "3 ticks a step" in report
    assert black_rows("cheap/camera-0001.png") == black_rows("cheap/camera-0002.png") == 0


def the_longest_shortest_flash_keeps_every_sample():
    # A frame takes over half of the fastest clock's second.
    Path("slow.wiring").write_text("panel 43x2\ngroups 1\nclock 4000000000\nsettle 0\nchain 1\nshortest 65535")
    raster = bytes(at % 256 for at in range(258))
    Path("slow.ppm").write_bytes(b"P6 43 2 255\n" + raster)
    report = banner("slow.wiring", "slow.ppm", "--out", "slow", "--refresh", 1)
    assert "15 bits" in report and "65,535 ticks a step, and 2,147,385,345 ticks a frame" in report
    assert b"".join(png_rows("slow/eye-0001.png")) == raster


def a_huge_banner_shows_its_pictures_exactly(names, *options):
    # 1,024 panels make 2048 by 1024 pixels, which no real clock could refresh.
    lines = ["panel 64x32", "groups 16", "zigzag 8", "colors gbr", "clock 4000000000", "settle 9"]
    for row in range(32):
        lines.append("chain " + " ".join(f"{names[32 * row + n]}{'u' * (row % 2)}" for n in range(32)))

    Path("huge.wiring").write_text("\n".join(lines))
    rasters = [random.Random(seed).randbytes(2048 * 1024 * 3) for seed in range(3)]
    Path("huge.ppm").write_bytes(b"".join(b"P6 2048 1024 255\n" + raster for raster in rasters))
    shutil.rmtree("huge", ignore_errors=True)
    assert "16 bits" in banner("huge.wiring", "huge.ppm", "--out", "huge", "--refresh", 100, *options)
    for number, raster in enumerate(rasters, 1):
        assert b"".join(png_rows(f"huge/eye-{number:04}.png")) == raster


def a_row_can_span_several_deflate_blocks():
    Path("wide.wiring").write_text("panel 30000x2\ngroups 1\nclock 200000000\nsettle 0\nchain 1")
    raster = random.Random(0).randbytes(30000 * 2 * 3)
    Path("wide.ppm").write_bytes(b"P6 30000 2 255\n" + raster)
    banner("wide.wiring", "wide.ppm", "--out", "wide")
    assert b"".join(png_rows("wide/eye-0001.png")) == raster


def a_long_shows_views_sort_in_order(count, digits):
    Path("long.wiring").write_text("panel 1x2\ngroups 1\nclock 1000\nsettle 2\nchain 1")

    # Neither file has enough pictures to need a fifth digit by itself.
    picture = b"P6 1 2 255\nabcdef"
    Path("first.ppm").write_bytes(picture * 5000)
    Path("rest.ppm").write_bytes(picture * (count - 5000))
    banner("long.wiring", "first.ppm", "rest.ppm", "--out", f"long{count}")
    names = [f"{view}-{n:0{digits}}.png" for view in ["camera", "eye"] for n in range(1, count + 1)]
    assert sorted(os.listdir(f"long{count}")) == names


the_example_has_bands_only_if_it_is_not_sliced()
the_readmes_figures_hold()
the_large_example_needs_several_chains()
the_example_has_no_black_bands_on_cheap_panels()
the_longest_shortest_flash_keeps_every_sample()
a_huge_banner_shows_its_pictures_exactly(range(1, 1025))
a_huge_banner_shows_its_pictures_exactly(range(1, 1025), "--chains", 15)
a_huge_banner_shows_its_pictures_exactly(
    [f"{letter}1" for letter in "abcdefgijklmnop"] + [f"h{n}" for n in range(1, 1010)]
)
a_row_can_span_several_deflate_blocks()
a_long_shows_views_sort_in_order(9_999, 4)
a_long_shows_views_sort_in_order(10_000, 5)
