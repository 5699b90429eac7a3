#!/usr/bin/env python3
"""Runs the built program, $PROGRAM, on catalogs that are large, deep or tangled."""
import json
import os
import re
import subprocess

LICENSES = [
    {"name": "BY", "permits": ["share", "sell", "adapt"], "needs_attribution": True},
    {"name": "NC", "permits": ["share", "adapt"], "needs_attribution": True},
    {"name": "ND", "permits": ["share", "sell"], "needs_attribution": True},
]


def work(name, terms="BY", quotes=(), translates=None):
    return {
        "id": name,
        "source": name.upper(),
        "terms": terms,
        "translation_of": translates,
        "excerpts": [{"passage": f"from {quoted}", "from": quoted} for quoted in quotes],
    }


def answer(name, license, outcome, permission):
    return {"ref": f"L-{name}", "work": name, "license": license, "outcome": outcome, "permissions": [permission]}


def review(documents, other_works, answers=()):
    catalog = {
        "licenses": LICENSES,
        "to_translate": ["adapt"],
        "to_cut": ["adapt"],
        "editions": [{"name": "open", "uses": ["share", "sell"]}],
        "documents": documents,
        "other_works": other_works,
        "answers": answers,
    }
    with open("catalog.json", "w") as file:
        file.write(json.dumps(catalog))
    command = [os.environ["PROGRAM"], "catalog.json"]
    result = json.loads(subprocess.check_output(command + ["--json"]))
    check_report(subprocess.check_output(command, text=True), result)
    return result


def check_report(report, result):
    """The printed report has each removal and each source that the JSON has, however many."""
    _, documents, attribution, _ = report.split("\n\n")
    trimmed = [each for each in result["decisions"] if "admit_without" in each["verdict"]]
    printed = re.findall(r'^    remove "(.*)" from (\w+)', documents, re.MULTILINE)
    assert printed == [(passage, within) for each in trimmed for within, passage in removed(each)]
    assert attribution.splitlines()[1:] == [f"  {source}" for source in result["attributions"]]


def removed(decision):
    return [(each["within"]["work"], each["passage"]) for each in decision["verdict"]["admit_without"]]


def many_documents(count=100_000):
    documents = [work(f"d{n}", "NC OR BY", [f"q{n % 1000}", "poem"]) for n in range(count)]
    result = review(documents, [work(f"q{n}") for n in range(1000)] + [work("poem", "NC")])
    assert [removed(each) for each in result["decisions"]] == [[(f"d{n}", "from poem")] for n in range(count)]
    assert len(result["attributions"]) == count + 1000
    assert [len(each["documents"]) for each in result["requests"]] == [count]


def deep_translations(depth=100_000):
    works = [work(f"w{n}", translates=f"w{n + 1}") for n in range(depth)]
    [decision] = review(works[:1], works[1:])["decisions"]
    reason = {"work": f"w{depth}", "is_translated": True, "problem": "unknown_terms"}
    assert decision["verdict"] == {"exclude": reason}


def tangled_excerpts(depth=50_000):
    """Each work quotes both works on the next level, so there are 2^depth routes to the last."""
    works = [work(f"{side}{n}", quotes=[f"a{n + 1}", f"b{n + 1}"]) for n in range(depth) for side in "ab"]
    works += [work(f"a{depth}"), work(f"b{depth}", "NC")]
    [decision] = review(works[:1], works[1:])["decisions"]
    assert removed(decision) == [(f"{side}{depth - 1}", f"from b{depth}") for side in "ab"]
    assert len(decision["attributions"]) == 2 * depth


def many_answers(count=50_000):
    """Each document needs leave to cut a refused poem. Half have it, and the rest ask for it."""
    documents = [work(f"d{n}", "ND", ["poem"]) for n in range(2 * count)]
    grants = [answer(f"d{n}", "ND", "granted", "adapt") for n in range(count)]
    result = review(documents, [work("poem", "NC")], grants + [answer("poem", "NC", "refused", "sell")])
    assert [each["retained"][0]["grants"] for each in result["decisions"][:count]] == [[f"L-d{n}"] for n in range(count)]
    assert [each["request"]["work"] for each in result["requests"]] == [f"d{n}" for n in range(count, 2 * count)]


def many_acknowledgments(count=100_000):
    """Half of the documents share one source, and the grants are listed in the opposite order."""
    documents = [work(f"d{n}", "NC") for n in range(count)]
    for document in documents[::2]:
        document["source"] = "Archive"
    grants = [{**answer(f"d{n}", "NC", "granted", "sell"), "acknowledgment": f"for {n}"} for n in range(count)]
    result = review(documents, [], grants[::-1])
    shared = "; ".join(f"for {n}" for n in reversed(range(0, count, 2)))
    assert result["attributions"] == [f"Archive ({shared})"] + [f"D{n} (for {n})" for n in range(1, count, 2)]


def deep_untraceable(depth=50_000):
    """Every text around a quotation whose owner is lost has to be cut."""
    works = [work(f"w{n}", "ND" if n else "BY", [f"w{n + 1}"]) for n in range(depth)]
    [decision] = review(works[:1], works[1:] + [{**work(f"w{depth}", None), "untraceable": True}])["decisions"]
    assert [each["work"] for each in decision["requests"]] == [f"w{n}" for n in range(1, depth)]


many_documents()
deep_translations()
tangled_excerpts()
many_answers()
many_acknowledgments()
deep_untraceable()
