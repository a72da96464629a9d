#!/usr/bin/env -S python3 -B
"""Back shows a page that the browser kept alive. In a page test, it loads a new one."""
from chromium import expect, open_game


def leave_and_return(tab):
    tab.run("window.isTheOldPage = true")
    tab.call("Page.navigate", url=f"http://localhost:{tab.browser.port}/nugget.svg")
    tab.wait_until("location.hostname == 'localhost' && document.readyState == 'complete'")
    tab.open_game()


def press_back_twice(tab):
    saves = tab.run("({ ...localStorage })")
    for arrival in ["location.hostname == 'localhost'", "window.isTheOldPage"]:
        history = tab.call("Page.getNavigationHistory")
        previous = history["entries"][history["currentIndex"] - 1]
        tab.call("Page.navigateToHistoryEntry", entryId=previous["id"])
        tab.wait_until(arrival)
    tab.wait_for_a_frame()
    expect(tab.run("({ ...localStorage })"), saves)


# No toss is given back.
with open_game() as tab:
    tab.toss()
    leave_and_return(tab)
    for _ in range(3):
        tab.toss()
    cards = tab.texts(".cards .count, .cards .worth, #go")
    press_back_twice(tab)
    expect(tab.texts(".tosses"), ["4 tosses left"])
    expect(tab.texts(".cards .count, .cards .worth, #go"), cards)
    tab.toss()
    tab.reload()
    expect(tab.texts(".tosses"), ["3 tosses left"])

# A broke season stays broke.
with open_game() as tab:
    tab.start_season()
    tab.click(".pay")
    leave_and_return(tab)
    tab.bust_and_move_on()
    tab.click(".pay")
    tab.bust_and_move_on()
    press_back_twice(tab)
    expect(tab.texts("h2, .purse"), ["$0", "Broke on day 3"])
    tab.reload()
    expect(tab.texts("h2, .purse"), ["$0", "Broke on day 3"])

# A page that never saved anything takes up a season.
with open_game() as tab:
    leave_and_return(tab)
    tab.start_season()
    tab.click(".pay")
    tab.bust_and_move_on()
    tab.click(".pay")
    press_back_twice(tab)
    expect(tab.texts("header dd, .tosses"), ["Fool’s Gulch", "75%", "2 of 5", "$0", "8 tosses left"])
