# Shared and Recycled Phones

An HTTP service that ties farmers' accounts to phone numbers that are shared, borrowed and
reassigned, and decides how much each call may unlock.
