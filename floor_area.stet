// Works out a home's advertisable area from its room outlines and an agency's measuring rules.
