#!/usr/bin/env python3
"""Supplies 50 letters with blanks to a made-up consultation of 50,000 responses, and checks the
built program's answer against what each writer really did."""
import json
import re

from helpers import letters, phrase, rng, run, save_letters, save_responses, sentence


def with_blanks(sentences):
    """Returns a letter's sentences with a greeting, some blanks and a signature."""
    lived = "I have lived on [street] for [number] years."
    signature = "Yours truly, [name] [address]"
    return ["Dear [councillor],", *sentences[:3], lived, *sentences[3:], signature]


def check_supplied(supplied):
    """50,000 writers fill in one of these letters, or write their own, and some change theirs."""
    texts, expected = [], []
    for _ in range(50_000):
        if rng.random() < 0.2:
            texts.append(" ".join(sentence() for _ in range(rng.randint(1, 30))))
            expected.append(None)
            continue

        letter = rng.randrange(len(supplied))
        sentences = list(supplied[letter])
        additions = rng.choice([[], [], [sentence()]])
        at = rng.randint(1, len(sentences) - 1)
        sentences[at:at] = additions
        fills = [[f"f{word}" for word in phrase(rng.randint(1, 10))] for _ in range(5)]
        unused = iter(fills)
        texts.append(re.sub(r"\[\w+\]", lambda _: " ".join(next(unused)), " ".join(sentences)))

        # A sentence that's straight after the greeting's blank is a part of what's put there.
        expected.append((letter, [*fills[:3], fills[3] + fills[4]], additions, at == 1))

    save_responses(texts)
    save_letters(" ".join(sentences) for sentences in supplied)
    lines = [json.loads(line) for line in run("--letters", "letters.csv", "--json").splitlines()]
    for line in lines[-len(texts) :]:
        if not expected[int(line["response"])]:
            assert all(passage > len(supplied) for passage in line["supports"]), line
            continue

        letter, fills, additions, is_in_greeting = expected[int(line["response"])]

        # An added sentence may quote another letter by chance, since they have stock phrases.
        own = [part for part in line["parts"] if part.get("passage") != letter + 1]
        filled = [re.findall(r"\w+", part["text"]) for part in own if "blank" in part]
        added = "".join(part["text"] for part in own if "blank" not in part).strip()
        if additions and is_in_greeting:
            additions = [f"{' '.join(fills.pop(0))}, {additions[0]}"]
        assert (line["supports"], filled, added) == ([letter + 1], fills, "".join(additions)), line

    for letter, line in enumerate(lines[: len(supplied)]):
        changed = [bool(sent[2]) for sent in expected if sent and sent[0] == letter]
        assert (line["supporters"], line["filled_in"]) == (len(changed), changed.count(False))


def check_different_letters():
    check_supplied([with_blanks([sentence() for _ in range(18)]) for _ in range(50)])
    assert run("--letters", "letters.csv").count(" only filled in and ") == 50


def check_similar_letters():
    """These differ by one sentence, so every changed response is lined up with all fifty."""
    check_supplied([with_blanks([*letters[0][:9], sentence(), *letters[0][9:]]) for _ in range(50)])


def check_many_copies():
    """One response has 30,000 copies of a letter, each filled in differently, and then its opposite."""
    letter = " ".join(["I support", *letters[0][:2], "I live on [street]. Please approve it."])
    opposite = letter.replace("support", "oppose").replace("approve", "reject")
    copies = "\n".join(letter.replace("[street]", f"street{i}") for i in range(30_000))
    save_letters([letter, opposite])
    save_responses([copies, f"{copies}\n{opposite.replace('[street]', 'Oak Lane')}"])
    report = run("--letters", "letters.csv")
    assert "PASSAGE 1 (0): 2 supporters" in report and "PASSAGE 2 (1): 1 supporter," in report
    assert "left out" not in report


check_different_letters()
check_similar_letters()
check_many_copies()
