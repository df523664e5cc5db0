#!/usr/bin/env python3
# Members flood a hint's author from many connections at once, and each is stopped at their limit.
# Together they still send more text than one request may hold in memory, and the author's screens
# have to keep working. Then they all raise more hands than they may, among 300 full ladders,
# whose hints are as long as they may be and are all searched.
# Only the built server limits memory, so a scene can't show this.
from concurrent.futures import ThreadPoolExecutor

from support.circle import Client, joined, posted, server, signed_in_leader

MEMBERS, CONNECTIONS = 48, 20
LONGEST_MESSAGE = "😀" * 2_000
LONGEST_HINT = "😀" * 993 + "Tükrözd"


# Sends a call `tries` times, over several connections at once, and returns how many were accepted.
def flood(client, tries, refusal, export, **arguments):
    def send_some(_):
        sender = Client(client.cookies)
        return [sender.post(export, **arguments) for _ in range(tries // CONNECTIONS)]

    with ThreadPoolExecutor(CONNECTIONS) as pool:
        replies = [reply for some in pool.map(send_some, range(CONNECTIONS)) for reply in some]
    refused = [(status, text) for status, text in replies if status != 200]
    assert all(status == 400 and refusal in text.decode() for status, text in refused), refused
    return len(replies) - len(refused)


def flood_messages(member, hint_id, tries):
    asker_id = Client(member.cookies).call("account/me")["id"]
    message = {"hint_id": hint_id, "asker_id": asker_id, "text": LONGEST_MESSAGE}
    return flood(member, tries, "at most 200 messages", "questions/send", **message)


with server():
    leader = signed_in_leader()
    puzzle_id = posted(leader)
    hint_id = leader.call("hints/write", puzzle_id=puzzle_id, text="Start small.")
    assert flood(leader, 100, "at most 20 hints", "hints/write", puzzle_id=puzzle_id, text="More.") == 19

    members = [joined(f"member{number}") for number in range(MEMBERS)]
    for member in members:
        member.call("opening/open_next", puzzle_id=puzzle_id, shown_count=0, was_warned=True)
        assert flood_messages(member, hint_id, 300) == 200

    # Every screen awaits the first of these, even the one where a leader disables a member.
    leader = Client(leader.cookies)
    assert leader.call("questions/unread_count") == MEMBERS * 200
    assert [row["unread"] for row in leader.call("questions/list")] == [200] * MEMBERS

with server():
    assert flood_messages(member, hint_id, 20) == 0

    def post_with_hints(_):
        poster = Client(leader.cookies)
        new_id = posted(poster, "ő" * 5_000)
        for _ in range(20):
            poster.call("hints/write", puzzle_id=new_id, text=LONGEST_HINT)
        return new_id

    def raise_hand(raiser, on_id):
        return Client(raiser.cookies).post("hands/raise", puzzle_id=on_id, note="😀" * 500)[0]

    with ThreadPoolExecutor(CONNECTIONS) as pool:
        ids = list(pool.map(post_with_hints, range(299)))
        for number, member in enumerate(members):
            statuses = pool.map(raise_hand, [member] * 6, ids[:3] + ids[3 + 3 * number :][:3])
            assert sorted(statuses) == [200] * 3 + [400] * 3

    leader = Client(leader.cookies)
    needs = leader.call("helping/list")
    assert [need["needy_pairs"] for need in needs] == [190] * 300
    assert sum(need["waiting_hands"] for need in needs) == leader.call("helping/waiting_count") == 3 * MEMBERS
    assert len(leader.call("hands/on_puzzle", puzzle_id=needs[0]["puzzle_id"])) == needs[0]["waiting_hands"]

    def search(client, words):
        listing = Client(client.cookies).call("puzzles/list", search=words, show="everything", page=13)
        return [puzzle["matching_hint"] for puzzle in listing["puzzles"]]

    assert search(leader, "tukrozd ") == [{"text": LONGEST_HINT, "more": 19}] * (299 - 12 * 24)
    assert search(leader, LONGEST_HINT + "!") == search(members[0], "tukrozd") == []
