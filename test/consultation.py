#!/usr/bin/env python3
"""Makes up a consultation of 50,000 responses, and checks the built program's answer against what
each writer really did. With a number as its argument, it prints that many responses instead."""
import itertools
import json
import re
import sys

from helpers import (
    letters,
    rng,
    run,
    save_responses,
    sentence,
    stock_phrases,
    vocabulary,
    write_csv,
)

# How many writers pick each of the letters, in proportion.
popularity = [35, 20, 12, 8, 4, 1]


def respond():
    """Returns a response, the letter that it's from if any, and what it has to show as additions."""
    if rng.random() < 0.2:
        return " ".join(sentence() for _ in range(rng.randint(1, 30))), None, []

    [letter] = rng.choices(range(len(letters)), popularity)
    sentences, additions = list(letters[letter]), []
    habit = rng.random()
    if habit < 0.15:
        # Half of these writers pick the same place, so their runs are common too.
        index = rng.choice([0, rng.randrange(len(sentences))])
        words = sentences[index].split()
        words.insert(2 if index == 0 else rng.randrange(len(words)), "not")
        sentences[index] = " ".join(words)
        additions.append("not")
    elif habit < 0.25:
        del sentences[rng.randrange(len(sentences))]
    elif habit < 0.65:
        additions.append(sentence())
        sentences.insert(rng.randint(0, len(sentences)), additions[0])

    return " ".join(sentences), letter, additions


def check_json(responses):
    lines = [json.loads(line) for line in run("--json").splitlines()]
    passages = {line["passage"]: line for line in lines if "passage" in line}
    accounts = {int(line["response"]): line for line in lines if "response" in line}
    assert len(accounts) == len(lines) - len(passages) == len(responses)

    # Each letter is one passage, with exactly its writers as supporters.
    numbers = []
    for index, letter in enumerate(letters):
        text = " ".join(letter)
        [passage] = [passage for passage in passages.values() if passage["text"] == text]
        assert passage["supporters"] == sum(source == index for _, source, _ in responses)
        assert passage["word_for_word"] == sum(sent == text for sent, _, _ in responses)
        numbers.append(passage["passage"])

    for ref, (text, letter, additions) in enumerate(responses):
        parts, supports = accounts[ref]["parts"], accounts[ref]["supports"]
        assert "".join(part["text"] for part in parts) == text + "\n", ref
        assert supports == ([] if letter is None else [numbers[letter]]), ref
        if letter is not None:
            own = [part["text"].strip() for part in parts if "passage" not in part]
            assert own == additions, (ref, own, additions)


def check_report(responses, *options):
    report = run(*options)
    names = re.findall(r"^  (?:[\d,]+ responses: )?(\d[\d, ]*)$", report, re.MULTILINE)
    assert sorted(map(int, re.findall(r"\d+", " ".join(names)))) == list(range(len(responses)))
    for letter in letters:
        assert report.count(" ".join(letter)) == 1

    shown = set(re.findall(r"^      added .*”: (.*)$", report, re.MULTILINE))
    assert all(addition in shown for _, _, additions in responses for addition in additions)
    return report


def check_brief(responses):
    """These writers all sign. That's all that's left out, so each "not" is still shown."""
    signers = [
        (text, letter, additions)
        for text, letter, additions in responses
        if letter is not None and text.endswith(letters[letter][-1]) and not text.startswith("not")
    ]
    save_responses(f"{text}\nAnn{i} Webb" for i, (text, _, _) in enumerate(signers))
    full, brief = check_report(signers), check_report(signers, "--brief", "2")
    assert full.count("Webb") == len(signers) and "Webb" not in brief

    def others(report):
        """Returns the lines that aren't names, signatures or what stands for those."""
        lines = report.splitlines()
        return {line for line in lines if not re.search(r"^  \d|Webb|short additions", line)}

    assert others(brief) == others(full)


def check_small_campaigns():
    """Ten thousand letters have one phrase in common, which once took quadratic time."""
    texts = [
        " ".join([f"by{i}", *stock_phrases[0], *rng.sample(vocabulary, 40)]) for i in range(10_000)
    ]
    save_responses(texts * 5)
    assert run().count(": 5 supporters, 5 word for word") == len(texts)


def check_stock_opening():
    """Everyone opens with the same nine words, so each way to go on is a short draft."""
    opening = "I am writing to you today to object to"
    save_responses(f"{opening} next{i % 5000} by{i}" for i in range(50_000))
    assert "PASSAGE" not in run()


def check_households():
    """Ten thousand households open with the same nine words, and then one of four."""
    opening = "I am writing to object to the proposed closure"
    texts = [
        " ".join([opening, rng.choice(["of", "at", "in", "as"]), *(f"h{i}x{j}" for j in range(60))])
        for i in range(10_000)
    ]
    together = [text for text in texts for _ in range(5)]
    for responses in together, rng.sample(together, len(together)):
        save_responses(responses)
        found = re.findall(r": 5 supporters, 5 word for word and 0 with changes\n    (.*)", run())
        assert sorted(found) == sorted(texts)


def check_filled_in_blank():
    """Everyone names their street between two stock phrases, so each street has a long draft."""
    start = "I am writing to you as a resident of"
    end = "and I hope that you will think again soon"
    save_responses(f"{start} street{i // 3} {end} postcode{i // 3}" for i in range(50_000))
    assert "PASSAGE" not in run()


def check_any_template():
    """However many stock phrases and blanks a template has, it doesn't take quadratic time."""
    for phrases, blank_size in itertools.product((1, 2, 4), (1, 3, 12)):
        template = " ".join(
            " ".join([f"p{p}x{j}" for j in range(9)] + [f"b{p}x{j}x#" for j in range(blank_size)])
            for p in range(phrases)
        )
        save_responses(template.replace("#", str(i // 3)) for i in range(50_000))
        assert run().startswith("50,000 responses")


def check_dense_edits():
    """One writer replaces every third word of a huge letter, so it's lined up an edit at a time."""
    words = [f"a{i}" for i in range(1_000_000)]
    edited = [word if i < 9 or i % 3 else "x" for i, word in enumerate(words)]
    save_responses([" ".join(words)] * 3 + [" ".join(edited)])
    assert ": 4 supporters, 3 word for word" in run()


def check_nested_letters():
    """One response has ten thousand letters, each in the middle of the one before."""
    starts, ends = (
        [" ".join(f"{half}{i}x{j}" for j in range(6)) for i in range(10_000)] for half in "ab"
    )
    texts = [f"{start} {end}" for start, end in zip(starts, ends)]
    save_responses([" ".join(starts + ends[::-1]), *texts * 4])
    assert run().count(": 5 supporters, 4 word for word") == len(texts)

    lines = map(json.loads, run("--json").splitlines())
    [parts] = [line["parts"] for line in lines if line.get("response") == "0"]
    outer = [part["passage"] for part in parts[: len(texts) - 1]]
    assert [part.get("inside") for part in parts] == [None, *outer, *outer[-2::-1], None]


def check_far_openings():
    """Each writer opens with the second letter's first word, and edits that letter just after it."""
    first, second = (" ".join(f"{name}{i}" for i in range(150)) for name in "ab")
    mixed = [f"the {first} and{i} the main{i} {second}" for i in range(10_000)]
    save_responses(mixed + [first] * 15_000 + [f"the {second}"] * 25_000)
    report = run()
    assert "added from" not in report and report.count("”: the\n") == len(mixed)


def check_joined_clause():
    """Each of these responses compares two passages' supporters, so that mustn't count them."""
    letter = " ".join(f"a{i}" for i in range(30))
    clause = " ".join(f"b{i}" for i in range(12))
    save_responses([letter] * 300_000 + [f"{letter} {clause}"] * 100_000)
    assert ": 400,000 supporters, 300,000 word for word" in run()
    assert run("--json").count('"joined":1') == 100_000


if __name__ == "__main__" and len(sys.argv) > 1:
    write_csv(sys.stdout, (respond()[0] for _ in range(int(sys.argv[1]))))
elif __name__ == "__main__":
    responses = [respond() for _ in range(50_000)]
    save_responses(text for text, _, _ in responses)
    check_json(responses)
    check_report(responses)
    check_brief(responses)
    check_small_campaigns()
    check_stock_opening()
    check_households()
    check_filled_in_blank()
    check_any_template()
    check_dense_edits()
    check_nested_letters()
    check_far_openings()
    check_joined_clause()
