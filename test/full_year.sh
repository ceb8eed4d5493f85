#!/bin/sh
# Runs the built server with a whole year of hours and 240 offers of the largest size, each with as
# many rivals as it can have. Their negotiator is disabled, and each customer is booked the
# first hour that's left for them. One in ten asks for other times by a link, and then books by it.
# Before that, a call is booked and canceled, and the most offers that can lose an hour get it back.
# Afterward the negotiator is enabled and disabled again, leaving her calls behind.
# It also sends the longest text that a request can hold, which mustn't keep the server busy.
exec python3 - "$PROGRAM" <<'END'
import datetime, json, os, re, socket, subprocess, sys, tempfile, time, urllib.error, urllib.request, uuid

with socket.create_server(("127.0.0.1", 0)) as unused:
    port = unused.getsockname()[1]
site = f"http://127.0.0.1:{port}"
browser = urllib.request.build_opener(urllib.request.ProxyHandler({}), urllib.request.HTTPCookieProcessor())

visitor = urllib.request.build_opener(urllib.request.ProxyHandler({}))


def call(name, /, **arguments):
    headers = {"content-type": "application/json", "origin": site, "idempotency-key": str(uuid.uuid4())}
    body = json.dumps(arguments, ensure_ascii=False).encode()
    request = urllib.request.Request(f"{site}/_calls/{name}", body, headers)
    sender = visitor if name.startswith("by_link/") else browser
    return json.loads(sender.open(request, timeout=30).read() or "null")


def wait_for_server():
    for _ in range(300):
        try:
            return browser.open(f"{site}/healthz")
        except OSError:
            time.sleep(0.1)


def wait_for_mail(pattern, count):
    for _ in range(600):
        with open(log.name) as printed:
            found = re.findall(pattern, printed.read())
        if len(found) >= count:
            break
        time.sleep(0.1)
    assert len(found) == count, pattern
    return found


def sign_in(name):
    call("account/sign_in", email=f"{name}@example.com", password="a-long-password")


def fill_and_book():
    tomorrow = datetime.datetime.now(datetime.timezone.utc) + datetime.timedelta(days=1)
    hours = [f"{tomorrow + datetime.timedelta(hours=n):%Y-%m-%dT%H}:00:00Z" for n in range(364 * 24)]
    sign_in("admin")
    assert call("hours/post", hours=hours) == len(hours)

    call("people/invite", name="Ann", email="ann@example.com", role="negotiator")
    call("reset/set_password", code=wait_for_mail(r"/reset#(\w+)", 1)[0], password="a-long-password")
    sign_in("ann")
    days = [hours[start:start + 24] for start in range(0, 240, 24)]
    ids = [call("offers/make", hours=day, customer={"name": "Acme"}) for day in days for _ in day]
    assert len(call("overview/calendar")["offers"]) == 240
    codes = {}
    for offer_id in ids[::10]:
        call("links/make", id=offer_id)
        codes[offer_id] = call("overview/offer", id=offer_id)["link_code"]
    assert all(len(call("by_link/offer", code=code)["free"]) == 24 for code in codes.values())

    # The server isn't sent a link's code, so what it draws mustn't call the link broken.
    assert b"This link" not in visitor.open(f"{site}/choose").read()

    sign_in("admin")
    [ann] = [person["id"] for person in call("people/list") if person["name"] == "Ann"]
    call("people/set_disabled", id=ann, is_disabled=True)
    wait_for_mail('to "admin@example.com": .*is still open', 240)
    assert sorted(call("overview/left_behind")["open_offers"]) == sorted(ids)
    assert status_of("hours/take_back", dict(hour=hours[0])) == 400

    for code in codes.values():
        call("by_link/ask_for_other_times", code=code)
    wait_for_mail('to "admin@example.com": .*needs other times', 24)

    call("outcomes/confirm", id=ids[1], hour=hours[0])
    assert len(call("by_link/offer", code=codes[ids[0]])["free"]) == 23
    began = time.monotonic()
    call("outcomes/cancel", id=ids[1])
    took = time.monotonic() - began
    print(f"Canceling took {took * 1000:.0f} ms.")
    assert took < 5, "canceling is slow"
    held = call("overview/calendar")["board"]["offers"]
    assert len(held) == 239 and all(len(each) == 24 for each in held.values())
    ids[1] = call("offers/make", hours=days[0], customer={"name": "Acme"})

    for offer_id, hour in zip(ids, hours):
        if offer_id in codes:
            call("by_link/book", code=codes[offer_id], time=hour)
        else:
            call("outcomes/confirm", id=offer_id, hour=hour)
    assert [booked["offer"]["id"] for booked in call("overview/calendar")["calls"]] == ids

    anns = ids[:1] + ids[2:]  # The second is the one that the admin made.
    assert sorted(call("overview/left_behind")["coming_calls"]) == sorted(anns)
    call("people/set_disabled", id=ann, is_disabled=False)
    assert call("overview/left_behind")["coming_calls"] == []
    call("people/set_disabled", id=ann, is_disabled=True)
    wait_for_mail('to "admin@example.com": .*is still booked', len(anns))


def send_long_text():
    text = "\u00e9" * 500_000
    spare_hour = call("overview/calendar")["posted"][-1]
    for export, arguments, status in [
        ("zones/matching", dict(search=text), 200),
        ("offers/make", dict(hours=[spare_hour], customer=dict(name=text)), 400),
        ("offers/make", dict(hours=[spare_hour], customer=dict(name="Acme", note=text)), 400),
        ("offers/make", dict(hours=[spare_hour], customer=dict(name="Acme", zone=text)), 400),
        ("overview/offer", dict(id=text), 404),
        ("outcomes/withdraw", dict(id=text), 404),
        ("links/make", dict(id=text), 404),
        ("by_link/offer", dict(code=text), 200),
        ("by_link/book", dict(code=text, time=spare_hour), 404),
        ("by_link/ask_for_other_times", dict(code=text), 404),
    ]:
        began = time.monotonic()
        for _ in range(10):
            assert status_of(export, arguments) == status, export
        assert time.monotonic() - began < 10, f"{export} is slow"


def status_of(export, arguments):
    try:
        call(export, **arguments)
        return 200
    except urllib.error.HTTPError as refusal:
        return refusal.code


with tempfile.TemporaryDirectory() as data, tempfile.NamedTemporaryFile() as log:
    settings = dict(PORT=str(port), DATA=data, SMTP="log")
    settings |= dict(ADMIN_EMAIL="admin@example.com", ADMIN_PASSWORD="a-long-password")
    with subprocess.Popen([sys.argv[1]], env=os.environ | settings, stdout=log, stderr=log) as server:
        try:
            wait_for_server()
            fill_and_book()
            send_long_text()
        finally:
            server.terminate()
END
