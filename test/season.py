#!/usr/bin/env python3
"""Runs a large orchard's whole season through the built program, and checks that it adds up."""

import os
import random
import subprocess
import time
from collections import Counter
from datetime import date, timedelta

PICKERS, CREWS, DAYS, BINS_PER_CREW = 500, 50, 120, 30
PRICES = {"premium": 5200, "export": 4550, "local": 3800, "juice": 2500}
RATE = 2395


def clock(minute):
    return f"{minute // 60}:{minute % 60:02}"


def minutes(text):
    hours, rest = text.split(":")
    return int(hours) * 60 + int(rest)


def cents(text):
    return int(text.replace(".", ""))


def write_season():
    """Returns the price of all the bins, and each picker's minutes of work."""
    rng = random.Random(1)
    price, worked = 0, Counter()
    with open("shifts.csv", "w") as shifts, open("bins.csv", "w") as bins:
        print("picker,crew,date,start,end", file=shifts)
        print("bin,grade,crew,date,start,end", file=bins)
        for day in (date(2027, 2, 1) + timedelta(days) for days in range(DAYS)):
            for picker in range(PICKERS):
                for start, end in [(420, 600), (610, 750), (780, 960)]:
                    # Each crew has one picker who stays all day, so every bin has someone to pay.
                    stays = picker < CREWS
                    crew = picker if stays else rng.randrange(CREWS)
                    start += 0 if stays else rng.randrange(40)
                    worked[f"p{picker}"] += end - start
                    print(f"p{picker},c{crew},{day},{clock(start)},{clock(end)}", file=shifts)

            for crew in range(CREWS):
                for number in range(BINS_PER_CREW):
                    grade, start = rng.choice(list(PRICES)), rng.randrange(420, 900)
                    price += PRICES[grade]
                    print(f"{day}/{crew}/{number},{grade},c{crew},{day},{clock(start)},{clock(start + 45)}", file=bins)
    return price, worked


def write_rates():
    """Changes the general rate, and everyone's own, every day. Returns the guarantees."""
    rng = random.Random(2)
    guarantees = {}
    with open("rates.csv", "w") as rates:
        print("from,rate,picker", file=rates)
        for day in (date(2027, 2, 1) + timedelta(days) for days in range(DAYS)):
            general = rng.randrange(2000, 3000)
            print(f"{day},{general / 100:.2f},", file=rates)
            for picker in range(PICKERS):
                own = rng.randrange(2000, 3000)
                guarantees[f"p{picker}", str(day)] = max(general, own)
                print(f"{day},{own / 100:.2f},P{picker}", file=rates)
    return guarantees


def run(command, *options):
    started = time.monotonic()
    arguments = [os.environ["PROGRAM"], command, "shifts.csv", "bins.csv", *options]
    output = subprocess.run(arguments, check=True, stdout=subprocess.PIPE, text=True).stdout
    print(f"{command}: {time.monotonic() - started:.1f} s")
    return (line.split() for line in output.splitlines() if line)


def check_pay(options, guarantee, price, worked):
    bin_pay, gross = 0, 0
    for row in run("payslips", *options):
        if row[0] == "Payslip":
            picker = row[2]
        elif row[0].startswith("2027"):
            assert cents(row[6]) * 60 >= guarantee(picker, row[0]) * (minutes(row[1]) + minutes(row[2])), row
        elif row[0] == "Gross":
            assert minutes(row[2]) == worked.pop(picker), row
            bin_pay += cents(row[4])
            gross += cents(row[7])
    assert bin_pay == price and not worked

    compared = list(run("compare", *options))
    assert sum(cents(row[4]) for row in compared if row[0] == "new") == gross

    *_, everyone = run("shortfalls", *options)
    assert cents(everyone[2]) >= sum(max(cents(row[4]), 0) for row in compared if row[0] == "change")


def check_cash(options, guarantee):
    for before, row in zip(run("payslips", *options), run("payslips", *options, "--cash"), strict=True):
        if row[0] == "Payslip":
            picker, gross = row[2], 0
        elif row[0].startswith(("2027", "Gross")):
            *parts, total = map(cents, row[-5:])
            assert row[:-2] == before[:-1] and sum(parts) == total, row
            if row[0] == "Gross":
                assert total == gross, row
            else:
                assert total % 10 == 0 and abs(total - cents(before[-1])) < 10, row
                assert total * 60 >= guarantee(picker, row[0]) * (minutes(row[1]) + minutes(row[2])), row
                gross += total


price, worked = write_season()

assert sum(cents(row[5]) for row in run("shares") if row[0] != "Bin") == price

check_pay(["--rate", "23.95"], lambda picker, day: RATE, price, worked.copy())
check_cash(["--rate", "23.95"], lambda picker, day: RATE)

guarantees = write_rates()
check_pay(["--rates", "rates.csv"], lambda picker, day: guarantees[picker, day], price, worked)
check_cash(["--rates", "rates.csv"], lambda picker, day: guarantees[picker, day])
