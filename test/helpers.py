"""What the scripts here share: made-up prose, and running the built program on it."""
import csv
import itertools
import os
import random
import subprocess
import time

rng = random.Random(1)

# As in English, a few words are very common. "not" is kept for the writers who insert it.
vocabulary = [f"w{rank}" for rank in range(20_000)]
weights = list(itertools.accumulate(1 / (rank + 1) for rank in range(len(vocabulary))))


def phrase(size):
    return rng.choices(vocabulary, cum_weights=weights, k=size)


stock_phrases = [phrase(7) for _ in range(20)]


def sentence():
    opening = rng.choice(stock_phrases) if rng.random() < 0.1 else ["I"]
    return " ".join(opening + phrase(rng.randint(10, 20))) + "."


letters = [[sentence() for _ in range(size)] for size in (18, 25, 10, 14, 5, 20)]


def write_csv(file, texts):
    writer = csv.writer(file)
    writer.writerow(["ref", "text"])
    writer.writerows(enumerate(texts))


def save_responses(texts):
    with open("responses.csv", "w", newline="") as file:
        write_csv(file, texts)


def save_letters(texts):
    with open("letters.csv", "w", newline="") as file:
        csv.writer(file).writerows([("name", "text"), *enumerate(texts)])


def run(*options):
    start = time.monotonic()
    command = [os.environ["PROGRAM"], "responses.csv", "--id", "ref", *options]
    output = subprocess.run(command, check=True, stdout=subprocess.PIPE, timeout=60).stdout
    print(f"{options} took {time.monotonic() - start:.1f} s")
    return output.decode()
