#!/usr/bin/env python3
"""Prunes a mirror for 40,000 routers with the built program, restores one, and checks the rules."""
import collections
import os
import random
import subprocess
import time

rng = random.Random(1)
upgrades = collections.defaultdict(list)
routers = []


def add_image(model, version):
    os.makedirs(f"mirror/{model}", exist_ok=True)
    with open(f"mirror/{model}/{version}.bin", "wb") as image:
        image.truncate(rng.randrange(3_000_000, 16_000_000))


# Ordinary models have a long history with some gaps, and an upgrade can skip a few versions.
for number in range(100):
    model = f"model{number}"
    for version in range(60):
        if rng.random() < 0.9:
            add_image(model, version)
        upgrades[model, str(version)] = [str(version + n) for n in range(1, 7) if rng.random() < 0.7]
    in_use = rng.sample(range(58), 8)
    routers += [(model, str(rng.choice(in_use)), rng.choice(["58", "59"])) for _ in range(400)]
routers.append(("model0", "?", "59"))

# This model is a set cover problem, with too many answers to try them all.
add_image("hard", "new")
for stone in range(200):
    add_image("hard", f"stone{stone}")
    upgrades["hard", f"stone{stone}"] = ["new"]
for old in range(300):
    upgrades["hard", f"old{old}"] = [f"stone{stone}" for stone in rng.sample(range(200), 6)]
    routers.append(("hard", f"old{old}", "new"))

with open("routers.csv", "w") as table:
    table.write("router,model,version,target\n")
    table.writelines(f"router{i},{','.join(router)}\n" for i, router in enumerate(routers))
with open("upgrades.csv", "w") as table:
    table.write("model,from,to\n")
    table.writelines(f"{m},{a},{b}\n" for (m, a), choices in upgrades.items() for b in choices)
os.mkdir("cold")


def images_in(folder):
    return {(m, name[:-4]) for m in os.listdir(folder) for name in os.listdir(f"{folder}/{m}")}


def reaches(images, model, start, target):
    reached, pending = {start}, [start]
    while pending:
        for version in upgrades[model, pending.pop()]:
            if (model, version) in images and version not in reached:
                reached.add(version)
                pending.append(version)
    return target in reached


def run(*options):
    began = time.monotonic()
    command = [os.environ["PROGRAM"], "mirror", "routers.csv", "upgrades.csv", *options]
    output = subprocess.run(command, check=True, stdout=subprocess.PIPE, text=True).stdout
    print(f"{time.monotonic() - began:.1f} s: {output.splitlines()[-1]}")
    return output


before = images_in("mirror")
preview = run()
assert "hard: there were too many routes" in preview
assert images_in("mirror") == before

# One model's images leave, and are put back for the run on the whole mirror.
leaving = [line.split()[1] for line in preview.splitlines() if line.startswith("  leave  ")]
chosen = leaving[-1].split("/")[0]
part = run("--model", chosen)
assert part.split("\n\n")[0] in preview.split("\n\n")
assert run("--model", chosen, "--move-to", "cold").startswith(part)
moved = {f"{model}/{version}.bin" for model, version in before - images_in("mirror")}
assert moved == {file for file in leaving if file.startswith(f"{chosen}/")}
for file in moved:
    os.rename(f"cold/{file}", f"mirror/{file}")

assert run("--move-to", "cold").startswith(preview)

after, cold = images_in("mirror"), images_in("cold")
assert after | cold == before and not after & cold
protected = {router[0] for router in set(routers) if not reaches(before, *router)}
assert "model0" in protected and 1 < len(protected) < 50
assert not any(model in protected for model, _ in cold)
prunable = {image for image in before if image[0] not in protected}
assert len(after & prunable) < len(prunable) / 3
for model, version, target in set(routers):
    assert (model, version) not in cold
    assert reaches(after, model, version, target) == reaches(before, model, version, target)
assert "Leaving: 0 images" in run()

# Now every image is in cold storage. They're made smaller, since copying a hole fills it.
for model, version in after:
    os.makedirs(f"cold/{model}", exist_ok=True)
    os.rename(f"mirror/{model}/{version}.bin", f"cold/{model}/{version}.bin")
for model, version in before:
    path = f"cold/{model}/{version}.bin"
    os.truncate(path, os.path.getsize(path) // 1000)

preview = run("--look-in", "cold")
assert preview.count("hard: there were too many routes") == 1
assert not images_in("mirror")
assert run("--restore-from", "cold").startswith(preview)

restored = images_in("mirror")
assert images_in("cold") == before and len(restored) == preview.count("  fetch  ") < len(before) / 3
for model, version, target in set(routers):
    assert ((model, version) in restored) == ((model, version) in before)
    assert reaches(restored, model, version, target) == reaches(before, model, version, target)
assert "Leaving: 0 images" in run()
