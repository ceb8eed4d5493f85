#!/bin/sh
# Runs the built server with a whole year of hours and 240 offers of the largest size, each with as
# many rivals as it can have. The scenes are listed at the end, and each goes on from the last.
exec python3 - "$PROGRAM" <<'END'
import datetime, json, os, re, socket, subprocess, sys, tempfile, time, urllib.error, urllib.request, uuid

with socket.create_server(("127.0.0.1", 0)) as unused:
    port = unused.getsockname()[1]
site = f"http://127.0.0.1:{port}"
browser = urllib.request.build_opener(urllib.request.ProxyHandler({}), urllib.request.HTTPCookieProcessor())

visitor = urllib.request.build_opener(urllib.request.ProxyHandler({}))


def call(name, /, **arguments):
    headers = {"content-type": "application/json", "origin": site, "idempotency-key": str(uuid.uuid4())}
    body = json.dumps(arguments, ensure_ascii=False).encode()
    request = urllib.request.Request(f"{site}/_calls/{name}", body, headers)
    sender = visitor if name.startswith("by_link/") else browser
    return json.loads(sender.open(request, timeout=30).read() or "null")


def wait_for_server():
    for _ in range(300):
        try:
            return browser.open(f"{site}/healthz")
        except OSError:
            time.sleep(0.1)


def wait_for_mail(pattern, count):
    for _ in range(600):
        with open(log.name) as printed:
            found = re.findall(pattern, printed.read())
        if len(found) >= count:
            break
        time.sleep(0.1)
    assert len(found) == count, pattern
    return found


def sign_in(name):
    call("account/sign_in", email=f"{name}@example.com", password="a-long-password")


def set_disabled(name, is_disabled):
    [person_id] = [person["id"] for person in call("people/list") if person["name"] == name]
    call("people/set_disabled", id=person_id, is_disabled=is_disabled)


def make_offer(hours):
    return call("offers/make", hours=hours, customer={"name": "Acme"})


def post_a_year():
    tomorrow = datetime.datetime.now(datetime.timezone.utc) + datetime.timedelta(days=1)
    hours = [f"{tomorrow + datetime.timedelta(hours=n):%Y-%m-%dT%H}:00:00Z" for n in range(364 * 24)]
    sign_in("admin")
    assert call("hours/post", hours=hours) == len(hours)
    return hours


def have_ann_make_offers(hours):
    """Each of the first ten days is offered whole to 24 customers. Returns the offers' ids."""
    call("people/invite", name="Ann", email="ann@example.com", role="negotiator")
    call("reset/set_password", code=wait_for_mail(r"/reset#(\w+)", 1)[0], password="a-long-password")
    sign_in("ann")
    days = [hours[start:start + 24] for start in range(0, 240, 24)]
    ids = [make_offer(day) for day in days for _ in day]
    assert len(call("overview/calendar")["offers"]) == 240
    return ids


def make_links(ids):
    """Returns each link's code, by its offer's id."""
    codes = {}
    for offer_id in ids:
        call("links/make", id=offer_id)
        codes[offer_id] = call("overview/offer", id=offer_id)["link_code"]
    assert all(len(call("by_link/offer", code=code)["free"]) == 24 for code in codes.values())

    # The server isn't sent a link's code, so what it draws mustn't call the link broken.
    assert b"This link" not in visitor.open(f"{site}/choose").read()
    return codes


def leave_open_offers_behind(ids, needed_hour):
    sign_in("admin")
    set_disabled("Ann", True)
    wait_for_mail('to "admin@example.com": .*is still open', 240)
    assert sorted(call("overview/left_behind")["open_offers"]) == sorted(ids)
    assert status_of("hours/take_back", dict(hour=needed_hour)) == 400


def ask_for_other_times(codes):
    for code in codes.values():
        call("by_link/ask_for_other_times", code=code)
    wait_for_mail('to "admin@example.com": .*needs other times', 24)


def book_and_cancel(offer_id, hour, rivals_code):
    """The most offers that can lose an hour get it back."""
    call("outcomes/confirm", id=offer_id, hour=hour)
    assert len(call("by_link/offer", code=rivals_code)["free"]) == 23
    began = time.monotonic()
    call("outcomes/cancel", id=offer_id)
    took = time.monotonic() - began
    print(f"Canceling took {took * 1000:.0f} ms.")
    assert took < 5, "canceling is slow"
    held = call("overview/calendar")["board"]["offers"]
    assert len(held) == 239 and all(len(each) == 24 for each in held.values())


def book_every_offer(ids, hours, codes):
    """Each customer gets the first hour that's left for them, by their link if they have one."""
    for offer_id, hour in zip(ids, hours):
        if offer_id in codes:
            call("by_link/book", code=codes[offer_id], time=hour)
        else:
            call("outcomes/confirm", id=offer_id, hour=hour)
    assert [booked["offer"]["id"] for booked in call("overview/calendar")["calls"]] == ids


def leave_calls_behind(anns_ids):
    assert sorted(call("overview/left_behind")["coming_calls"]) == sorted(anns_ids)
    set_disabled("Ann", False)
    assert call("overview/left_behind")["coming_calls"] == []
    set_disabled("Ann", True)
    wait_for_mail('to "admin@example.com": .*is still booked', len(anns_ids))


def send_long_text():
    """The longest text that a request can hold mustn't keep the server busy."""
    text = "\u00e9" * 500_000
    spare_hour = call("overview/calendar")["posted"][-1]
    for export, arguments, status in [
        ("zones/matching", dict(search=text), 200),
        ("offers/make", dict(hours=[spare_hour], customer=dict(name=text)), 400),
        ("offers/make", dict(hours=[spare_hour], customer=dict(name="Acme", note=text)), 400),
        ("offers/make", dict(hours=[spare_hour], customer=dict(name="Acme", zone=text)), 400),
        ("overview/offer", dict(id=text), 404),
        ("outcomes/withdraw", dict(id=text), 404),
        ("links/make", dict(id=text), 404),
        ("by_link/offer", dict(code=text), 200),
        ("by_link/book", dict(code=text, time=spare_hour), 404),
        ("by_link/ask_for_other_times", dict(code=text), 404),
    ]:
        began = time.monotonic()
        for _ in range(10):
            assert status_of(export, arguments) == status, export
        assert time.monotonic() - began < 10, f"{export} is slow"


def status_of(export, arguments):
    try:
        call(export, **arguments)
        return 200
    except urllib.error.HTTPError as refusal:
        return refusal.code


def play_scenes():
    hours = post_a_year()
    ids = have_ann_make_offers(hours)
    codes = make_links(ids[::10])
    leave_open_offers_behind(ids, needed_hour=hours[0])
    ask_for_other_times(codes)
    book_and_cancel(ids[1], hours[0], rivals_code=codes[ids[0]])
    ids[1] = make_offer(hours[:24])  # The admin makes this one, in place of the one that has ended.
    book_every_offer(ids, hours, codes)
    leave_calls_behind(ids[:1] + ids[2:])
    send_long_text()


with tempfile.TemporaryDirectory() as data, tempfile.NamedTemporaryFile() as log:
    settings = dict(PORT=str(port), DATA=data, SMTP="log")
    settings |= dict(ADMIN_EMAIL="admin@example.com", ADMIN_PASSWORD="a-long-password")
    with subprocess.Popen([sys.argv[1]], env=os.environ | settings, stdout=log, stderr=log) as server:
        try:
            wait_for_server()
            play_scenes()
        finally:
            server.terminate()
END
