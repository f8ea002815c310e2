This folder holds a clearing day's journal.
