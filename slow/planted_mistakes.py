#!/usr/bin/env python3
"""Plants mistakes in a copy of the project, one at a time, and sees that a check catches each.

Run it from the project's top. Given some words, it plants only the mistakes that have them in their
titles or their rules.
"""
import os
import re
import shlex
import shutil
import subprocess
import sys
import tempfile
from pathlib import Path

# The mistakes go under the rule of README.md that they break. Each has a title, the check that should
# fail, and edits: a file in site/src, a text in it, and its replacement.
MISTAKES = {
    "Everything is drawn where its formula puts it": [
        ("a style turns the herd away from its calves",
         "test/colors.py",
         ("reindeer.css", ".dabs path {", ".dabs path { rotate: 5deg;")),
        ("the herd's lanes are mirrored, by the rules",
         "stet test site/src/reindeer.tests --only once",
         ("reindeer.stet", "(members[i])", "(Route { ..members[i], lane: 10_000 - members[i].lane })")),
        ("the herd's lanes are mirrored, by the picture",
         "stet test site/src/reindeer.tests --only seen",
         ("reindeer.stet", "(members[i])", "(Route { ..members[i], lane: 10_000 - members[i].lane })")),
        ("a family's name stays where its pen's tip was at dawn",
         "stet test site/src/picture.tests",
         ("pen_name.stet", "pen_at(family, now)", "pen_at(family, 0)")),
    ],
    "Any moment looks the same from either direction": [
        ("the sun is lower while the day runs back",
         "stet prove site/src/scene.stet",
         ("scene.stet", "Sun.at(reel.now)",
          "Sun.at(if reel.drive is :running(0, _) { 0 } else { reel.now })")),
        ("the snow stops while the herd is held",
         "stet test site/src/moments.tests --only midst",
         ("layers.stet", "<Snowfall now={now}", "<Snowfall now={if hand.is_holding { 0 } else { now }}")),
        ("the mist closes in during Play",
         "test/either_way.py",
         ("layers.stet", "{1.2 * reach", "{(if winding.is_playing { 1.0 } else { 1.2 }) * reach")),
        ("the snow falls by the frame",
         "stet prove",
         ("weather.stet", "d={snowfall(now)}", "d={snowfall(max(now - @frames, 0))}"),
         ("weather.stet", "pub view Snowfall",
          "var frames = 0\ntask fall {\n  loop {\n    _ = await Window.next_frame()\n"
          "    @frames += 1\n  }\n}\n\npub view Snowfall")),
        ("the blots stay put while the herd is held",
         "test/either_way_up_close.py",
         ("layers.stet", "<Watercolor now={now}",
          "<Watercolor now={if hand.is_holding { 0 } else { now }}")),
        ("the family stays put while the herd is held",
         "test/either_way_picked.py",
         ("layers.stet", "<BoldFamily family={family} now={now}",
          "<BoldFamily family={family} now={if hand.is_holding { 0 } else { now }}")),
    ],
    "Winding goes where you send it": [
        ("a drag that jumps over the eye lurches",
         "stet test site/src/reel.tests",
         ("reel.stet", "if to_rim <= length {", "if to.length() <= eye_radius {")),
    ],
    "No gesture leaves you unable to get back to the controls": [
        ("the braid takes a pinch for itself",
         "test/pinch.py",
         ("braid.css", "touch-action: pinch-zoom", "touch-action: none")),
        ("the first finger stirs on after a second has landed",
         "stet test site/src/hand.tests --only lands",
         ("grip.stet", "@pinches += 1", "@pinches += 0")),
    ],
    "The corral and the pens add up to the whole herd": [
        ("a family's swatch is filled by its share of the whole herd",
         "stet test site/src/tally_panel.tests",
         ("tally_panel.stet", "most={family.head_count()}", "most={tally.total()}")),
    ],
    "Animals pass only through gates": [
        ("the pens' walls are drawn late",
         "stet test site/src/fences.tests --only outline",
         ("fences.stet", "pen_at(family, now)", "pen_at(family, max(now - 15_000, 0))")),
        ("animals loop too widely in a small pen",
         "stet test site/src/fences.tests --only outline",
         ("route.stet", "mix(2_200, 4_200, pen.spread)", "4_300")),
        ("the outermost animals run with their flanks through the corral's fence",
         "stet test site/src/fences.tests --only outline",
         ("route.stet", "20_200", "20_900")),
        ("grown animals are drawn to one side of their gates",
         "stet test site/src/fences.tests --only grown",
         ("reindeer.stet", "reindeer(Point.of(route.spot_at(now))",
          "reindeer(Point.of(Spot { ..route.spot_at(now), bearing: route.spot_at(now).bearing + 4_000 })")),
        ("calves are drawn to one side of their gates",
         "stet test site/src/fences.tests --only calf",
         ("pose.stet", "translate({@at.x} ", "translate({@at.x + 20.0} ")),
        ("animals jump in their pens at one tick",
         "stet prove site/src/route.stet",
         ("route.stet", "loop_time / 6", "loop_time / (if now < 333_333 { 6 } else { 5 })")),
    ],
    "Every calf ends in its mother's pen": [
        ("a mother in the herd isn't quite her calf's",
         "stet prove site/src/herd.stet",
         ("herd.stet", "(pair => pair.mother)", "(pair => Route { ..pair.mother, sway: 0 })")),
        ("a calf loops opposite its mother in the pen",
         "stet test site/src/herd.tests",
         ("route.stet", "loop_time / 6", "loop_time / 6 + @inset * 30")),
    ],
    "A calf takes on color only after a lap beside its mother": [
        ("calves are painted from dawn, in the styles",
         "stet test site/src/reindeer.tests --only sheet",
         ("reindeer.css", "color-mix(in srgb, var(--pigment) calc(var(--paint) * 100%), white)",
          "var(--pigment)")),
        ("calves are painted from dawn, on the screen",
         "test/colors.py",
         ("reindeer.css", "color-mix(in srgb, var(--pigment) calc(var(--paint) * 100%), white)",
          "var(--pigment)")),
        ("a calf's paint comes four minutes early, by the rules",
         "stet test site/src/reindeer.tests --only bare",
         ("reindeer.stet", "paint_at(now)", "paint_at(min(now + 4_000, 360_000))")),
        ("a calf's paint comes four minutes early, by the picture",
         "stet test site/src/reindeer.tests --only seen",
         ("reindeer.stet", "paint_at(now)", "paint_at(min(now + 4_000, 360_000))")),
        ("a followed calf is painted early",
         "stet test site/src/calf_panel.tests",
         ("trails.stet", "<Calf pair={pair} now={now} framing={:wide}",
          "<Calf pair={Pair { ..pair, meets: 1 }} now={now} framing={:wide}")),
        ("a calf that stands out is colored before its lap",
         "test/picked.py",
         ("reindeer.css", "paint-order: stroke;", "paint-order: stroke; fill: var(--pigment);")),
    ],
    "Following a calf shows the pair's paths": [
        ("a followed calf's mother is left where she was at dawn",
         "stet test site/src/calf_panel.tests",
         ("trails.stet", "dab(pair.mother, now)", "dab(pair.mother, 0)")),
        ("a trail is wrong between its ends",
         "stet test site/src/trails.tests --only been",
         ("trails.stet", "(step * stride)", "(step * stride / (if step < 200 { 2 } else { 1 }))")),
    ],
    "A touch acts on what's drawn under it": [
        ("a touch misses its calf in a small window",
         "stet test site/src/touch.tests --only small",
         ("hand.stet", "reach / event.width", "reach / max(event.width, 800.0)")),
        ("a calf nearby comes before a name",
         "stet test site/src/touch.tests --only before",
         ("touch.stet", "name.gap < min(calf.gap, mother.gap)", "min(calf.gap, mother.gap) > reach")),
        ("a name can be touched up close, where it isn't written",
         "stet test site/src/touch.tests --only places",
         ("touch.stet", "lens, subject.framing())", "lens, :wide)")),
        ("the mother's antlers count as snow",
         "stet test site/src/touch.tests --only 'anywhere on the mother'",
         ("shapes.stet", "rounded_outline(close_reindeer_parts)",
          "rounded_outline(close_reindeer_parts[..1])")),
        ("a touch goes through a picked family's calf to a paled one",
         "test/touches.py",
         ("touch.stet", "mother.family == picked", "mother.family != picked")),
        ("in the wide view, the mother is touched as if she faced the top",
         "test/touches.py",
         ("touch.stet", "reindeer_outline(heading(animal, now))", "reindeer_outline(0.0)")),
    ],
    "The braid and the words agree with where the two are drawn": [
        ("a distance is rounded down",
         "stet prove site/src/story.stet",
         ("story.stet", "(millimeters + 500)", "(millimeters + 499)")),
        ("the braid runs a minute early",
         "stet test site/src/braid.tests --only agree",
         ("braid.stet", "pair, step * stride)", "pair, min(step * stride + minute, dusk))")),
        ("the calf's strand is colored all day",
         "test/close_up.py",
         ("braid.css", "stop-color: var(--ink)", "stop-color: var(--pigment)")),
    ],
    "Up close, the pair is always in the picture": [
        ("the close view is centered on the calf",
         "stet test site/src/camera.tests",
         ("camera.stet", "(span.calf + span.mother) / 2.0", "span.calf")),
        ("lines are enlarged up close",
         "test/close_up.py",
         ("trails.css", "calc(1px * var(--thinning))", "1px")),
        ("a painted calf is lost against its mother",
         "test/close_up.py",
         ("trails.css", "stroke: white", "stroke: none")),
        ("the ground runs on behind the words",
         "test/close_up.py",
         ("layers.stet", '"url(#sheet)"', '"none"')),
    ],
    "Just the picked family stands out, and the sentence agrees": [
        ("the sentence leaves out the calves",
         "stet prove site/src/story.stet",
         ("story.stet", "family.head_count() - home", "family.grown - home")),
        ("calves with no color yet don't stand out",
         "stet test site/src/reindeer.tests --only agrees",
         ("reindeer.stet", "pair.mother.family == family)",
          "pair.mother.family == family and now >= pair.lap_ends())")),
        ("the rest of the herd is hidden",
         "test/picked.py",
         ("stains.css", "fill-opacity: 0.62", "fill-opacity: 0.95")),
    ],
    "The picture and its controls are in sight together": [
        ("on a tablet, the picture leaves too little for the braid",
         "test/in_sight.py",
         ("../layouts.css", "--title-room: 5.75rem", "--title-room: 3.25rem")),
    ],
    "No control moves as the page is used": [
        ("the sentence by the time keeps no room",
         "test/still_anywhere.py",
         ("clock_panel.stet", "story.all_of_herd", "story.all_of_herd[..0]")),
    ],
    "The families' names can be read, whatever the browser's colors": [
        ("the pens' names keep their colors in high contrast",
         "test/dark.py",
         ("pen_name.css", "fill: CanvasText;", "")),
    ],
}

LEFT_OUT = shutil.ignore_patterns(".git", "tmp")


def passes(command, project):
    def run(command):
        variables = {**os.environ, "SITE": str(project / "site/tmp/site")}
        return subprocess.run(shlex.split(command), cwd=project, env=variables, capture_output=True)

    # Some scripts open the built site.
    if command.startswith("test/") and re.search("open_page|open_screen", (project / command).read_text()):
        run("stet build --dev").check_returncode()
    return run(command).returncode == 0


def try_mistake(project, check, edits):
    sources = project / "site/src"
    shutil.copytree("site", project / "site", ignore=LEFT_OUT, dirs_exist_ok=True,
                    copy_function=shutil.copy)
    if not passes(check, project):
        return "FAILS ANYWAY"

    for name, text, replacement in edits:
        source = (sources / name).read_text()
        if source.count(text) != 1:
            return "OUT OF DATE"
        (sources / name).write_text(source.replace(text, replacement))

    # The compiler itself checks some claims, but any other error means that the edit is at fault.
    compiled = subprocess.run(["stet", "check"], cwd=project, capture_output=True, text=True)
    if compiled.returncode != 0 and "never uses" not in compiled.stdout + compiled.stderr:
        return "DOESN'T COMPILE"
    return "MISSED" if passes(check, project) else "caught"


words = " ".join(sys.argv[1:])
outcomes = set()
with tempfile.TemporaryDirectory() as folder:
    project = Path(folder) / "project"
    shutil.copytree(".", project, ignore=LEFT_OUT)
    for rule, mistakes in MISTAKES.items():
        for title, check, *edits in mistakes:
            if words in rule or words in title:
                outcome = try_mistake(project, check, edits)
                print(f"{outcome}: {title} ({rule})", flush=True)
                outcomes.add(outcome)

sys.exit(0 if outcomes == {"caught"} else 1)
