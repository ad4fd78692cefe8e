# files: legacy/orchard_pay.py
