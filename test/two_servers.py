#!/usr/bin/env python3
"""Runs two copies of the built program on one database, with racing writes and the largest inputs."""
import csv
import io
import json
import os
import subprocess
import time
import urllib.error
import urllib.parse
import urllib.request
from concurrent.futures import ThreadPoolExecutor
from contextlib import contextmanager
from fractions import Fraction

TOKEN = "the-clerks-token-for-this-script"
PORTS = [int(os.environ["PORT"]), int(os.environ["PORT"]) + 1]
PSQL = ["psql", "-qAtX", os.environ["DATABASE_URL"]]
MAX_DEEDS = 200


def call(path, body=None, server=0, token=TOKEN, visitor=0):
    """Calls as a proxy would, so that each `visitor` has an address of their own."""
    headers = {"content-type": "application/json", "x-forwarded-for": f"192.0.2.{visitor + 1}"}
    if token:
        headers["authorization"] = f"Bearer {token}"
    data = None if body is None else json.dumps(body).encode()
    request = urllib.request.Request(f"http://127.0.0.1:{PORTS[server]}{path}", data, headers)
    try:
        reply = urllib.request.urlopen(request, timeout=60)
    except urllib.error.HTTPError as refusal:
        reply = refusal
    with reply:
        text = reply.read().decode("utf-8-sig")
        is_json = "json" in reply.headers.get("content-type", "")
        return reply.status, json.loads(text) if is_json else text


def expect(status, reply):
    assert reply[0] == status, reply
    return reply[1]


def wait_until_up(server):
    for _ in range(600):
        try:
            if call("/healthz", server=server, token=None)[0] == 200:
                return
        except OSError:
            pass
        time.sleep(0.1)
    raise AssertionError("the server didn't start")


def add_plot(section, row, number):
    return expect(201, call("/plots", {"section": section, "row": row, "number": number}))["id"]


def deed(grantor, grantee, **rest):
    return {"grantor": grantor, "grantee": grantee, "date": "1950-06-01", "price": 25, **rest}


def run_sql(statements):
    """Runs these in one transaction, and fails if any of them does."""
    command = [*PSQL, "-v", "ON_ERROR_STOP=1", "--single-transaction", "-f", "-"]
    subprocess.run(command, input=statements, text=True, check=True)


def notice(section):
    """The holder and the address on each line of a section's notice, in order."""
    sheet = expect(200, call("/holders.csv?" + urllib.parse.urlencode({"section": section})))
    return [(line["holder"], line["address"]) for line in csv.DictReader(io.StringIO(sheet))]


def race(plot, writes):
    """Sends each (route, body) at the same moment, to the two servers in turn. Returns the replies."""

    def send(i):
        route, body = writes[i]
        return call(f"/plots/{plot}/{route}", body, server=i % 2)

    with ThreadPoolExecutor(len(writes)) as pool:
        return list(pool.map(send, range(len(writes))))


def winners(replies, others_get):
    """The positions of the deeds that were accepted. Each other one has to get 409 with that code."""
    for status, body in replies:
        assert status == 201 or (status == 409 and body["code"] == others_get), replies
    return [i for i, (status, _) in enumerate(replies) if status == 201]


def racing_sales_have_one_winner():
    for number in range(10):
        plot = add_plot("Race", 1, number)
        sales = [("transfers", deed("Town", f"Buyer {i}")) for i in range(8)]
        [winner] = winners(race(plot, sales), others_get="not_holder")
        assert expect(200, call(f"/plots/{plot}/chain"))["holder"] == f"Buyer {winner}"


def racing_sales_of_a_third_have_three_winners():
    for number in range(10):
        plot = add_plot("Thirds", 1, number)
        sales = [("transfers", deed("Town", f"Buyer {i}", share="1/3")) for i in range(10)]
        buyers = winners(race(plot, sales), others_get="not_holder")
        assert len(buyers) == 3, buyers
        owners = expect(200, call(f"/plots/{plot}/chain"))["owners"]
        assert owners == [{"name": f"Buyer {i}", "share": "1/3"} for i in buyers]


def racing_copies_of_a_deed_have_one_winner():
    sale = deed("Town", "Buyer", share="1/4")
    copies = [("transfers" if i % 4 < 2 else "deeds", sale) for i in range(10)]
    for number in range(10):
        plot = add_plot("Copies", 1, number)
        assert len(winners(race(plot, copies), others_get="duplicate_deed")) == 1
        assert expect(200, call(f"/plots/{plot}/chain"))["owners"][0] == {"name": "Buyer", "share": "1/4"}


def racing_changes_of_address_are_all_kept():
    addresses = {f"Heir {n}": f"{n} Elm St" for n in range(20)}
    for number in range(10):
        plot = add_plot(f"Heirs {number}", 1, 5)
        sale = deed("Town", None, grantees=[{"name": name} for name in addresses])
        expect(201, call(f"/plots/{plot}/transfers", sale))

        writes = [("address", {"name": name, "address": addresses[name]}) for name in addresses]
        writes.insert(2 * number, ("transfers", deed("Heir 0", "Heir 1", share="1/40")))
        for (route, _), reply in zip(writes, race(plot, writes)):
            expect(200 if route == "address" else 201, reply)
        assert notice(f"Heirs {number}") == sorted(addresses.items())
        assert expect(200, call(f"/plots/{plot}/chain"))["owners"][1]["share"] == "3/40"


@contextmanager
def slow_searches():
    """Locks the table of plots, so that each search that gets a connection has to wait."""
    with subprocess.Popen(PSQL, stdin=subprocess.PIPE, stdout=subprocess.PIPE, text=True) as psql:
        print("begin; lock table plot; select 'locked';", file=psql.stdin, flush=True)
        assert psql.stdout.readline() == "locked\n"
        yield


def slow_searches_hold_only_four_connections():
    with slow_searches(), ThreadPoolExecutor(20) as pool:
        statuses = sorted(pool.map(lambda n: call("/plots", token=None, visitor=n)[0], range(20)))

    assert statuses == [429] * 16 + [504] * 4, statuses
    expect(200, call("/plots", token=None))


def no_visitor_takes_every_turn():
    """However many searches one visitor sends, and whatever slows them, another's is answered."""
    with ThreadPoolExecutor(21) as pool:
        with slow_searches():
            for _ in range(20):
                pool.submit(call, "/plots", token=None, visitor=1)
            time.sleep(0.3)
            other = pool.submit(call, "/plots", token=None, visitor=2)
            time.sleep(2.5)  # This is longer than a search waits for its turn.

        expect(200, other.result())


def a_reading_room_can_share_one_address():
    with ThreadPoolExecutor(20) as pool:
        for reply in pool.map(lambda _: call("/plots?section=race", token=None), range(100)):
            assert len(expect(200, reply)["items"]) == 10


def long_name(n):
    """200 characters of four bytes each, varied so that Postgres can't compress them."""
    return "".join(chr(0x20000 + (n + i * i * 7919) % 40000) for i in range(200))


def day_of(n):
    """The date of a full plot's nth deed, from 0. Deed 100 is its day's last, so it can be voided."""
    return "1950-06-01" if n < 100 else "1950-06-02"


def a_void_breaks_its_chain(plot):
    assert expect(200, call(f"/plots/{plot}/deeds/100/void", {}))["chain"]["deed"] == 101


def the_fullest_plot_still_works():
    section, address = long_name(-1), "\U0001f3e0" * 500
    plot = add_plot(section, 2**63 - 1, 2**63 - 1)
    holder = "Town"
    for n in range(MAX_DEEDS):
        sale = deed(holder, long_name(n), date=day_of(n), price=999_999_999_999.99, address=address)
        expect(201, call(f"/plots/{plot}/transfers", sale))
        holder = long_name(n)

    one_more = deed(holder, "One more", date=day_of(MAX_DEEDS))
    refusal = expect(409, call(f"/plots/{plot}/transfers", one_more))
    assert refusal["code"] == "too_many_deeds"
    assert len(expect(200, call(f"/plots/{plot}/deeds"))["items"]) == MAX_DEEDS

    query = urllib.parse.urlencode({"section": section, "holder": holder})
    assert expect(200, call(f"/plots?{query}", token=None))["items"][0]["id"] == plot
    assert notice(section) == [(holder, address)]

    new_address = "\U0001f3e1" * 500
    expect(200, call(f"/plots/{plot}/address", {"name": holder, "address": new_address}))
    assert notice(section) == [(holder, new_address)]

    a_void_breaks_its_chain(plot)


def heirs(generation):
    """The longest list of grantees. Their parts add up to a prime, so shares seldom cancel."""
    address = "\U0001f3e0" * 500
    return [
        {"name": long_name(20 * generation + n), "address": address, "parts": 100 if n else 99}
        for n in range(20)
    ]


def most_divided_chain():
    """Returns a full plot's deeds, and the owners that they leave, in order and so the town first.

    Each deed adds 20 owners, out of a share of the town's or all of an earlier heir's.
    """
    shares, deeds = {"Town": Fraction(1)}, []
    for n in range(MAX_DEEDS):
        if n == MAX_DEEDS - 1:
            side = {"grantors": [heir["name"] for heir in heirs(n - 1)]}
            conveyed = sum(shares.pop(name) for name in side["grantors"])
        elif n < 50:
            side, conveyed = {"grantor": "Town", "share": f"1/{9999 - n}"}, Fraction(1, 9999 - n)
            shares["Town"] -= conveyed
        else:
            side = {"grantor": heirs(n - 1)[0]["name"]}
            conveyed = shares.pop(side["grantor"])
        shares.update({heir["name"]: conveyed * heir["parts"] / 1999 for heir in heirs(n)})
        deeds.append({**side, "grantees": heirs(n), "date": day_of(n), "price": 25})

    owners = [{"name": name, "share": str(shares[name])} for name in sorted(shares)]
    assert len(owners) > 3800
    return deeds, owners


def add_plot_by_sql(section, deeds):
    """Each request walks the whole chain, so this is far quicker. The next write saves the owners."""
    plot = add_plot(section, 1, 1)
    rows = [{**one, "plot_id": plot, "number": n + 1, "is_void": False} for n, one in enumerate(deeds)]
    run_sql(f"insert into deed select * from json_populate_recordset(null::deed, '{json.dumps(rows)}')")
    return plot


def it_takes_its_last_deeds(plot, old_deed, sale, owners):
    expect(201, call(f"/plots/{plot}/deeds", old_deed))
    assert expect(409, call(f"/plots/{plot}/deeds", old_deed))["code"] == "duplicate_deed"
    verdict = expect(201, call(f"/plots/{plot}/transfers", sale))["chain"]
    assert verdict["owners"] == owners
    assert expect(200, call(f"/plots/{plot}/chain")) == verdict
    assert expect(200, call(f"/plots/{plot}/deeds"))["items"][-1]["grantees"] == sale["grantees"]


def its_owners_are_found_and_get_the_notice(section, owners):
    query = urllib.parse.urlencode({"holder": owners[-1]["name"], "section": section})
    assert expect(200, call(f"/plots?{query}", token=None))["items"][0]["owners"] == owners
    assert [holder for holder, _ in notice(section)] == [owner["name"] for owner in owners[1:]]


def every_owner_can_change_their_address(plot, section, owners):
    """All but the first do that by SQL."""
    names, new_address = [owner["name"] for owner in owners[1:]], "\U0001f3e1" * 500
    verdict = expect(200, call(f"/plots/{plot}/chain"))
    the_others = f"plot_id = {plot} and name not in ('Town', '{names[0]}')"
    run_sql(f"""
        insert into address_change (plot_id, name_key, address, last_deed)
        select plot_id, name_key, '{new_address}', {MAX_DEEDS} from owner where {the_others};
        update owner set address = '{new_address}' where {the_others}
        """)
    expect(200, call(f"/plots/{plot}/address", {"name": names[0], "address": new_address}))
    assert notice(section) == [(name, new_address) for name in names]
    assert expect(200, call(f"/plots/{plot}/chain")) == verdict


def the_most_divided_plot_still_works():
    """The steps share one plot, in this order, since it takes seconds to build."""
    deeds, owners = most_divided_chain()
    plot = add_plot_by_sql("Divided", deeds[:-2])
    it_takes_its_last_deeds(plot, deeds[-2], deeds[-1], owners)
    its_owners_are_found_and_get_the_notice("divided", owners)
    every_owner_can_change_their_address(plot, "divided", owners)
    a_void_breaks_its_chain(plot)


def a_large_section_is_exported_whole():
    """Fills a section by SQL, with far more plots than the export reads in one batch."""
    count = 30_000
    run_sql(f"""
        insert into plot (section, section_key, row, number, holder, holder_key, holder_deed)
        select 'Large', 'large', n / 100, n % 100, 'Heir ' || n, 'heir ' || n, 1
        from generate_series({count - 1}, 0, -1) n;
        insert into deed (plot_id, number, grantor, grantee, date, price)
        select id, 1, 'Town', holder, '1950-06-01', 25 from plot where section_key = 'large';
        insert into owner (plot_id, name_key, name)
        select id, holder_key, holder from plot where section_key = 'large';
        analyze
        """)
    holders = [holder for holder, _ in notice("large")]
    assert holders == [f"Heir {n}" for n in range(count)], len(holders)


def costly_filters_dont_shut_out_another_visitor():
    """Each filter has Postgres read a text of 32 KB once for every plot, which takes seconds."""
    run_sql("""
        insert into plot (section, section_key, row, number, holder, holder_key)
        select 'B2', 'b2', n / 100, n % 100, 'Town', 'town' from generate_series(1, 30000) n;
        insert into owner (plot_id, name_key, name)
        select id, holder_key, holder from plot where section_key = 'b2'
        """)
    query = urllib.parse.urlencode({"filter": f"'{'x' * 32_000}' contains section"})
    with ThreadPoolExecutor(4) as pool:
        for _ in range(4):
            pool.submit(call, f"/plots?{query}", token=None, visitor=1)
        time.sleep(0.3)
        expect(200, call("/plots?section=race", token=None, visitor=2))


servers = [
    subprocess.Popen(
        [os.environ["PROGRAM"]],
        env={**os.environ, "PORT": str(port), "CLERK_TOKEN": TOKEN, "STET_BEHIND_PROXY": "http"},
        stderr=open(f"server-{port}.log", "w"),
    )
    for port in PORTS
]
try:
    wait_until_up(0)
    wait_until_up(1)
    racing_sales_have_one_winner()
    racing_sales_of_a_third_have_three_winners()
    racing_copies_of_a_deed_have_one_winner()
    racing_changes_of_address_are_all_kept()
    slow_searches_hold_only_four_connections()
    no_visitor_takes_every_turn()
    a_reading_room_can_share_one_address()
    the_fullest_plot_still_works()
    the_most_divided_plot_still_works()
    a_large_section_is_exported_whole()
    costly_filters_dont_shut_out_another_visitor()
finally:
    for process in servers:
        process.terminate()
        process.wait()
