# files: legacy/stay_counter.py
